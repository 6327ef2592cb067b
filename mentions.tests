test "a mention has the steps that follow the name" {
  expect mentions_of("range", "range.length <= 8 and is_valid(range)") == [["length"], []]
  expect mentions_of("r", "self.r.0 < @r?.end") == [["0"], ["?", "end"]]
  expect mentions_of("r", "r.end(r.end).size < 8") == [["end("], ["end"]]
  expect mentions_of("rows", "n is 0..rows or f(limit:rows)") == [[], []]
}

test "a word that only looks like the name isn't a mention" {
  source = each(
    "max_rows < rows2",
    "limits.rows < f(x).rows",
    "kind is :rows",
    `name != "rows"`,
    `name != "é\" rows"`,
    "name != `rows`",
  )

  expect mentions_of("rows", source).is_empty()
}

test "no quote hides the code that's after it or in it" {
  source = each(
    `c != '"' and rows < 5`,
    `c != '\'' and rows < 5`,
    `name != "it's" and rows < 5`,
    `name != "\\" and rows < 5`,
    "name != `\\` and rows < 5",
    `"{rows}".size < 3`,
    "name != \"\"\"\n  \"\n  \"\"\" and rows < 5",
  )

  expect mentions_of("rows", source) == [[]]
}

table Piece    | text: Str {
  double_quote | `"`
  single_quote | "'"
  backtick     | "`"
  backslash    | `\`
  brace        | `{`
  space        | " "
  word         | "rows"
}

// Each way that the language has of writing a string or a character.
type Form = escaped | character | raw | escaped_lines | raw_lines
data Written { form: Form, pieces: List<Piece> }

fn escaped(pieces: [Piece]) -> Text {
  pieces
    .map(piece => match piece {
      :double_quote | :single_quote | :backslash | :brace => `\` + piece.text
      :backtick | :space | :word => Text(piece.text)
    })
    .join("")
}

fn Written.source(self) -> Text {
  raw = @pieces.map(piece => piece.text).join("")
  run = "`".repeat(raw.count("`") + 1)
  match @form {
    :escaped => "\"{escaped(@pieces)}\""
    :character => "'{escaped([@pieces.first_where(piece => piece is not :word) else :space])}'"
    :raw => "{run}a{raw}z{run}"
    :escaped_lines => "\"\"\"\n  a{escaped(@pieces)}\n  \"\"\""
    :raw_lines => "`\n  a{raw}\n  `"
  }
}

test "no string or character hides a mention" (before: Written, after: Written) {
  source = "a != {before.source()} and rows.count < 5 and b != {after.source()}"
  expect mentions_of("rows", source).has(["count"])
}
