// Draws the prices and block sizes of a type with variants in and around collections, and compares
// its projection with the cost of every command that has all of its sizes at their limits.

import admission { CommandType, Declared, Rate, Share, free, per_byte, register }

type Short = Text where it.size <= 3
type Long = Text where it.size <= 7

type Side = left(Long) | right(Short, Long)
type Item = pair(Side, Short) | single(Long) | empty

type Cells = List<Side> where it.size <= 2
type Row = cells(Cells) | note(Long)

type Items = List<Item> where it.size <= 3
type Rows = List<Row> where it.size <= 2
type Body = many(Items) | one(Item) | grid(Rows)

data Request { body: Body?, side: Side? }

fn side_sizes(name: Str) -> List<Text> { ["{name}.left.0", "{name}.right.0", "{name}.right.1"] }

fn item_sizes(name: Str) -> List<Text> {
  side_sizes("{name}.pair.0") + ["{name}.pair.1", "{name}.single.0"]
}

data DrawnPrice {
  micros: Int where 0 <= it <= 12,
  divided_by: Int where 1 <= it <= 30,
  block_size: Int where 1 <= it <= 9,
}

fn text_sizes() -> List<Text> {
  item_sizes("body.many.0[]")
    + item_sizes("body.one.0")
    + side_sizes("body.grid.0[].cells.0[]")
    + ["body.grid.0[].note.0"]
    + side_sizes("side")
}

const counts: List<Text> = ["body.many.0", "body.grid.0", "body.grid.0[].cells.0"]

fn request_type(prices: [DrawnPrice; 17], has_blocks: Bool) -> CommandType<Request> {
  names = text_sizes()
  var rates: List<Rate> = counts.map(name => free(name))
  for at, price in prices {
    block_size = if has_blocks { price.block_size } else { 1 }
    time = admission.Time(price.micros * 1us)
    rates.push(
      if time == 0s {
        free(names[at])
      } else {
        per_byte(names[at], time, price.divided_by, block_size)
      }
    )
  }

  register<Request>(0s, rates)
}

const full_sides: List<Side> = [:left("1234567"), :right("123", "1234567")]

const full_items: List<Item> =
  full_sides.map(side => Item.pair(side, "123")) + [Item.single("1234567"), Item.empty]

fn full_bodies() -> List<Body> {
  var bodies = full_items.map(item => Body.one(item))
  for a in full_items {
    for b in full_items {
      for c in full_items { bodies.push(:many([a, b, c])) }
    }
  }

  var rows: List<Row> = [:note("1234567")]
  for a in full_sides {
    for b in full_sides { rows.push(:cells([a, b])) }
  }

  for a in rows {
    for b in rows { bodies.push(:grid([a, b])) }
  }

  bodies
}

// How far the projection may be above this body's cost, which is 1us for each rate in a variant
// that's in a collection. It's none for a mix, since the projection goes by a single case.
fn allowance(body: Body) -> Duration? {
  match body {
    :one(_) => 0us
    :many(items) if items.all(item => item == items[0]) => 5us
    :grid([:cells([a, b]), second]) if a == b and second == Row.cells([a, b]) => 4us
    :grid([:note(_), :note(_)]) => 4us
    else => none
  }
}

fn request_cost(command_type: CommandType<Request>, body: Body?, side: Side?) -> Duration {
  command_type.cost_of(Request { body, side }) else panic("a cost can be counted")
}

test "a projection covers every mix, and is the dearest case's cost" (prices: [DrawnPrice; 17]) {
  requests = request_type(prices, has_blocks: each(false, true))
  side_share =
    max(request_cost(requests, none, full_sides[0]), request_cost(requests, none, full_sides[1]))
  body_share = requests.projection.cost - side_share
  var ceiling = 0s
  for body in full_bodies() {
    body_cost = request_cost(requests, body, none)
    expect body_cost <= body_share
    if allowance(body) is some(extra) { ceiling = max(ceiling, body_cost + extra) }
  }

  expect body_share <= ceiling

  heaviest = max(body_share, side_share)
  field = if body_share == heaviest { "body" } else { "side" }
  expect requests.projection.heaviest
    == if heaviest > 0s { Share { field, cost: admission.Time(heaviest) } } else { none }
}

test "no command costs more than its projection" (prices: [DrawnPrice; 17], request: Request) {
  requests = request_type(prices, has_blocks: each(false, true))
  expect request_cost(requests, request.body, request.side) <= requests.projection.cost
}

test "any mix's own projection is its cost" (prices: [DrawnPrice; 17], request: Request) {
  requests = request_type(prices, has_blocks: each(false, true))
  expect requests.projection_of(request).cost == request_cost(requests, request.body, request.side)
}

// Every size that a value has, by hand. A name is listed once for each item that has it.
fn in_side(name: Str, side: Side) -> List<(Text, Size)> {
  match side {
    :left(text) => [("{name}.left.0", text.size)]
    :right(short, long) => [("{name}.right.0", short.size), ("{name}.right.1", long.size)]
  }
}

fn in_item(name: Str, item: Item) -> List<(Text, Size)> {
  match item {
    :pair(side, text) => in_side("{name}.pair.0", side) + [("{name}.pair.1", text.size)]
    :single(text) => [("{name}.single.0", text.size)]
    :empty => []
  }
}

fn in_row(name: Str, row: Row) -> List<(Text, Size)> {
  match row {
    :cells(cells) =>
      cells.flat_map(side => in_side("{name}.cells.0[]", side)) + [("{name}.cells.0", cells.size)]
    :note(text) => [("{name}.note.0", text.size)]
  }
}

fn in_body(body: Body) -> List<(Text, Size)> {
  match body {
    :many(items) =>
      items.flat_map(item => in_item("body.many.0[]", item)) + [("body.many.0", items.size)]
    :one(item) => in_item("body.one.0", item)
    :grid(rows) => rows.flat_map(row => in_row("body.grid.0[]", row)) + [("body.grid.0", rows.size)]
  }
}

// The least that the request keeps to, for each of its type's sizes.
fn tightest(request: Request) -> List<Declared> {
  var found = List<(Text, Size)>()
  if request.body is some(body) { found += in_body(body) }
  if request.side is some(side) { found += in_side("side", side) }
  (text_sizes() + counts).map(field => Declared {
    field,
    size: found.filter(entry => entry.0 == field).map(entry => entry.1).max() else 0,
  })
}

test "a projection from sizes that a command keeps to is between its cost and its type's" (
  prices: [DrawnPrice; 17],
  request: Request,
  is_left_out: [Bool; 20],
) {
  requests = request_type(prices, has_blocks: each(false, true))
  every_size = tightest(request)
  var some_sizes = List<Declared>()
  for at, entry in every_size {
    if not is_left_out[at] { some_sizes.push(entry) }
  }

  expect request_cost(requests, request.body, request.side)
    <= requests.projection_from_declared_sizes(every_size).cost
    <= requests.projection_from_declared_sizes(some_sizes).cost
    <= requests.projection.cost
}
