#!/usr/bin/env bash
# An importer can't make up a cheaper projection, change a gate's total, or get round the bans on
# assumed caps and declared sizes. Each attempt has to be refused by the compiler, and for the
# reason that's given.

set -euo pipefail

source test/support/importer.sh

# Checks a program that has one more statement, and perhaps some more declarations.
check_with() {
  cat > src/main.stet <<END
import storage/admission { Gate, per_byte, register }
${2:-}

data Put { payload: List<u8> where it.size <= 1000 }

fn main() {
  var put = register<Put>(1ms, [per_byte("payload", 1us)])
  var projection = copy put.projection
  var gate = Gate<Int>.new(10ms)
  $1
  _ = gate.admit(1, projection)
  _ = gate.admit(2, put.projection)
}
END
  stet check src/main.stet > log 2>&1
}

wrong=0

# Takes the error's code, and then the arguments for check_with.
refused() {
  if ! check_with "${@:2}" && grep -q "error: $1:" log; then return; fi
  echo "This wasn't refused as $1: ${*:2}"
  cat log
  wrong=1
}

# The program itself is sound, so an error below comes from the misuse.
check_with 'projection = put.projection' || { cat log; exit 1; }

refused private-field 'projection.cost = 0s'
refused private-field 'projection.heaviest = none'
refused private-field 'projection.fixed = 0s'
refused private-field 'projection.charges.clear()'
refused private-field 'projection = admission.Projection { ..projection, cost: 0s }'
refused private-field 'put.projection = register<Ping>(0s, []).projection' 'data Ping {}'
refused private-field \
  'put = admission.CommandType { projection: register<Ping>(0s, []).projection }' 'data Ping {}'
refused unmet-trait 'projection = json.decode<admission.Projection>("")' 'import json'
refused not-listed 'projection = projections.project("Put", 0s, []) else return' \
  'import storage/admission/projections'
refused not-listed 'projection = projections.projection_for("Put", 0s, [], [])' \
  'import storage/admission/projections'

# A type can't answer for its own limits.
refused not-public '' 'Put is admission.Measured {
  fn describe() {}
  fn size_at(self, _route: [Int]) -> Size? { 0 }
}'
refused not-public '' 'Put is admission.Measured { is_byte = true }'
refused unknown-member '' 'Put is admission.Measured { can_have_claim = false }'

refused private-field 'gate.queued = 0s'
refused private-field 'gate.bound = 1h'
refused private-field 'gate.outstanding.clear()'

# The function that takes caps without being marked is private.
refused not-public 'put = admission.command_type<Put>(0s, [], [])'

# Nor is there an unmarked way to project from sizes, or to change what a type was registered with.
refused not-public 'projection = projection.own_projection([0]) else return'
refused not-listed '_ = declarations.with_declared([], [])' 'import storage/admission/declarations'
refused private-field 'put.sizes.clear()'
refused private-field 'put.field_rates.clear()'
refused private-field 'put.fixed = 0s'

# Asking whether this could have a claim stops the build, as README.md warns.
refused unmet-trait '_ = register<Once>(0s, [per_byte("payload", 1us)])' \
  'unique type Once { pub payload: List<u8> where it.size <= 1000 }'

# A block is at least a byte, and a rate by the item has none.
check_with '_ = per_byte("payload", 1us, block_size: 1)' || { cat log; exit 1; }
refused literal-range '_ = per_byte("payload", 1us, block_size: 0)'
refused literal-range '_ = per_byte("payload", 1us, block_size: -1)'
refused unknown-member '_ = admission.per_item("payload", 1us, block_size: 4096)'

# A command has to be a record, or a rejection would have no field to name.
refused refused '_ = register<Text>(0s, [])'

# A refined record doesn't count as one.
refused refused '_ = register<SmallPut>(0s, [per_byte("payload", 1us)])' \
  'type SmallPut = Put where it.payload.size <= 100'
grep -qF 'A command type has to be a record.' log || { cat log; wrong=1; }

exit $wrong
