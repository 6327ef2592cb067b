test "a mention has the steps that follow the name" {
  expect mentions_of("range", "range.length <= 8 and is_valid(range)") == [["length"], []]
  expect mentions_of("r", "self.r.0 < @r?.end") == [["0"], ["?", "end"]]
  expect mentions_of("r", "r.end(r.end).size < 8") == [["end("], ["end"]]
  expect mentions_of("rows", "n is 0..rows or f(limit:rows)") == [[], []]
}

test "a word that only looks like the name isn't a mention" {
  source = each(
    "max_rows < rows2",
    "limits.rows < f(x).rows",
    "kind is :rows",
    `name != "rows"`,
    `name != "é\" rows"`,
    "name != `rows`",
  )

  expect mentions_of("rows", source).is_empty()
}

test "no quote hides the code that's after it or in it" {
  source = each(
    `c != '"' and rows < 5`,
    `c != '\'' and rows < 5`,
    `name != "it's" and rows < 5`,
    `name != "\\" and rows < 5`,
    "name != `\\` and rows < 5",
    `"{rows}".size < 3`,
    "name != \"\"\"\n  \"\n  \"\"\" and rows < 5",
  )

  expect mentions_of("rows", source) == [[]]
}
