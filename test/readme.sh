#!/usr/bin/env bash
# README.md's examples run as they're shown, in a project that adds this package, and each of its
# bans stops that project's build for its own call, and no other.

set -euo pipefail

package=$PWD
project=$(mktemp -d)
trap 'rm -r "$project"' EXIT
cd "$project"
mkdir src
cp "$package/package.stet" .
stet add "$package" storage/admission > /dev/null

fail() {
  echo "$1"
  exit 1
}

# Prints README.md's nth block of code, counting from 1.
block() {
  awk -v n="$1" '/^```/ { fences++; next } fences == 2 * n - 1' "$package/README.md"
}

expect_output() {
  stet run src/main.stet > printed
  diff -u - printed <<< "$1"
}

# Takes a block's number, and the file in demo/ that has the same program, with tests beside it.
expect_demo() {
  block "$1" | sed 's|^import storage/admission|import admission|' | diff -u - "$package/demo/$2"
}

[[ -z $(block 13) ]] || fail "README.md has an example that this script doesn't run"

block 1 > src/main.stet
expect_output "$(block 2)"

block 3 > src/main.stet
expect_output "$(block 4)"
expect_demo 3 header.stet

block 5 > src/main.stet
expect_output "$(block 6)"
expect_demo 5 shared_gate.stet

block 7 > src/main.stet
expect_output "$(block 8)"

# The other two are fragments, so they're given the first one's import and constant.
preamble=$(block 1 | grep -E '^(import|const) ')

cat > src/main.stet <<END
$preamble

$(block 9)

fn main() {
  read_type = register<Read>(0s, [free("offset"), per_byte("length", 2ms, divided_by: mib)])
  scan = register<Scan>(0s, [admission.per_item("rows", 4us), per_byte("bytes", 2ms, mib)])
  Console.print("{read_type.projection.cost} {scan.projection.cost}")
}
END
expect_output '2ms 6ms'

cat > src/main.stet <<END
$preamble

data Append { payload: List<u8> }

fn main() {
$(block 10 | sed 's/^/  /')
  var gate = Gate<Int>.new(10ms)
  _ = gate.admit(1, append.projection)
  gate.lower(1, append.projection_of(Append { payload: [1] }))
  Console.print("{append.projection.cost} {gate.queued.micros()}")
}
END
expect_output '2.2ms 201'

cp package.stet unlimited

set_limits() {
  { cat unlimited; echo "$1"; } > package.stet
}

# Takes the limits, and the call that they should refuse.
expect_ban() {
  set_limits "$1"
  if stet build src/main.stet --dev -o banned > log 2>&1; then
    fail "this didn't stop the build: $1"
  fi

  grep -q "over-limits: .*$2" log || fail "$(cat log)"
}

# Any function can be banned by name, but this only catches one that's marked by `weakens`.
no_opt_outs=$'limits src/main.stet\n  nobody may use other opt-outs'
no_caps=$(block 11)
no_declared_sizes=$(block 12)

# This program assumes a cap, projects from a command and lowers it, but declares nothing.
expect_ban "$no_opt_outs" register_with_assumed_caps
expect_ban "$no_caps" register_with_assumed_caps
set_limits "$no_declared_sizes"
expect_output '2.2ms 201'

# This one declares sizes, but assumes no cap.
block 3 > src/main.stet
expect_ban "$no_opt_outs" projection_from_declared_sizes
expect_ban "$no_declared_sizes" projection_from_declared_sizes
set_limits "$no_caps"
expect_output "$(block 4)"

# The bans leave plain registration alone.
block 1 > src/main.stet
for limits in "$no_caps" "$no_declared_sizes"; do
  set_limits "$limits"
  expect_output "$(block 2)"
done
