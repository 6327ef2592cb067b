import admission { Cap, free, per_byte, per_item, register_with_assumed_caps }
import ./commands { Key }
import ./outcomes { problem }

data Import { table: Key, rows: List<Text> }

const rates = [free("table"), per_item("rows", 10us), per_byte("rows[]", 1us)]
const rows_cap = Cap { field: "rows", limit: 100 }
const row_cap = Cap { field: "rows[]", limit: 20 }

test "a cap stands in for a missing limit, and `cost_of` doesn't enforce it" {
  imports = register_with_assumed_caps<Import>(0s, rates, [rows_cap, row_cap])
  expect imports.projection.cost == 100 * 10us + 100 * 20us
  expect imports.cost_of(Import { table: "t", rows: ["x".repeat(5000)] }) == 5010us
}

test "a field with neither a limit nor a cap is still refused" {
  expect problem<Import>(rates, []) == :unbounded("rows")
  expect problem<Import>(rates, [rows_cap]) == :unbounded("rows[]")
}

test "a cap can't replace a declared limit" {
  expect problem<Import>(rates, [rows_cap, row_cap, Cap { field: "table", limit: 1 }])
    == :needless_cap("table")
}

test "a slip in the caps is refused" {
  expect problem<Import>(rates, [rows_cap, row_cap, Cap { field: "row", limit: 1 }])
    == :unknown_field("row")
  expect problem<Import>(rates, [rows_cap, row_cap, rows_cap]) == :repeated("rows")
}

data Scans { rows: List<u64> where it.size <= 2 }

test "a cost far over a cap is none, and never a smaller number" {
  scans = register_with_assumed_caps<Scans>(
    0s,
    [free("rows"), per_item("rows[]", 1s)],
    [Cap { field: "rows[]", limit: 10 }],
  )

  expect scans.cost_of(Scans { rows: [10, 10] }) == scans.projection.cost
  expect scans.cost_of(Scans { rows: [1 << 50] }) is none
  expect scans.cost_of(Scans { rows: [1 << 56, 1] }) is none
  expect scans.cost_of(Scans { rows: [u64.max_value()] }) is none
}
