#!/usr/bin/env bash
# README.md's examples and the two services that it points to run in a project that adds this
# package, and each of its bans stops that project's build for its own call, and no other.

set -euo pipefail

source test/support/importer.sh

fail() {
  echo "$1"
  exit 1
}

# Prints the block of README.md whose opening fence ends with `name=` and this name.
block() {
  echo "name=$1" >> used_blocks
  awk -v name="name=$1" '/^```/ { is_wanted = $NF == name; next } is_wanted' "$package/README.md"
}

expect_output() {
  stet run src/main.stet > printed
  diff -u - printed <<< "$1"
}

# Prints a service in demo/, with the import that README.md says to give it.
service() {
  sed 's|^import admission|import storage/admission|' "$package/demo/$1.stet"
}

block first > src/main.stet
expect_output "$(block first_output)"

header_output="\
#1 admitted, and done within 8.2ms
#1 is ready to run, with 0.208ms queued
#1 refused: a command with that id is still outstanding
#2 refused: payload is declared over its limit of 4194304
#3 admitted, and done within 2.408ms
#3 dropped: Put counts for 2.2ms, and can't be raised to 4.2ms
#1 writes 4096 bytes
all finished, with 0s queued"

service header > src/main.stet
expect_output "$header_output"

service shared_gate > src/main.stet
expect_output "\
#1 admitted, and done within 8.2ms
#1 didn't succeed: the work panicked
  0s queued
#2 admitted, and done within 8.2ms
#2 didn't succeed: disk_full
  0s queued
#3 admitted, and done within 8.2ms
#3 didn't succeed: canceled
  0s queued
#4 admitted, and done within 8.2ms
#4 didn't succeed: a command with that id is still outstanding
  8.2ms queued
  0s queued"

block blocks > src/main.stet
expect_output "$(block blocks_output)"

# The other two are fragments, so they're given the first one's import and constant.
preamble=$(block first | grep -E '^(import|const) ')

cat > src/main.stet <<END
$preamble

$(block integer_limits)

fn main() {
  read_type = register<Read>(0s, [free("offset"), per_byte("length", 2ms, divided_by: mib)])
  scan = register<Scan>(0s, [admission.per_item("rows", 4us), per_byte("bytes", 2ms, mib)])
  Console.print("{read_type.projection.cost} {scan.projection.cost}")
}
END
expect_output '2ms 6ms'

cat > src/main.stet <<END
$preamble

data Append { payload: List<u8> }

fn main() {
$(block assumed_caps | sed 's/^/  /')
  var gate = Gate<Int>.new(10ms)
  _ = gate.admit(1, append.projection)
  gate.lower(1, append.projection_of(Append { payload: [1] }))
  Console.print("{append.projection.cost} {gate.queued.micros()}")
}
END
expect_output '2.2ms 201'

cp src/main.stet assumes_caps
cp package.stet unlimited

set_limits() {
  { cat unlimited; echo "$1"; } > package.stet
}

# Takes the limits, and the call that they should refuse.
expect_ban() {
  set_limits "$1"
  if stet build src/main.stet --dev -o banned > log 2>&1; then
    fail "this didn't stop the build: $1"
  fi

  grep -q "over-limits: .*$2" log || fail "$(cat log)"
}

# Any function can be banned by name, but this only catches one that's marked by `weakens`.
no_opt_outs=$'limits src/main.stet\n  nobody may use other opt-outs'
no_caps=$(block bans | grep -v declared_sizes)
no_declared_sizes=$(block bans | grep -v assumed_caps)

# This program assumes a cap, projects from a command and lowers it, but declares nothing.
expect_ban "$no_opt_outs" register_with_assumed_caps
expect_ban "$no_caps" register_with_assumed_caps
set_limits "$no_declared_sizes"
expect_output '2.2ms 201'

# This one declares sizes, but assumes no cap.
service header > src/main.stet
expect_ban "$no_opt_outs" projection_from_declared_sizes
expect_ban "$no_declared_sizes" projection_from_declared_sizes
set_limits "$no_caps"
expect_output "$header_output"

# The bans leave plain registration alone.
block first > src/main.stet
for limits in "$no_caps" "$no_declared_sizes"; do
  set_limits "$limits"
  expect_output "$(block first_output)"
done

# A new tool already has a block of limits, and both bans can be added to it.
stet new tool tool empty > /dev/null
both_bans=$(sed -n '/^limits src\/main.stet$/,/^$/p' tool/package.stet)
rm -r tool
[[ $both_bans ]] || fail "a new tool has no block of limits"
both_bans+=$'\n'$(block bans | grep nobody)

set_limits "$both_bans"
expect_output "$(block first_output)"
cp assumes_caps src/main.stet
expect_ban "$both_bans" register_with_assumed_caps
service header > src/main.stet
expect_ban "$both_bans" projection_from_declared_sizes

# Every block has a name of its own, and was used above.
awk '/^```/ && ++fences % 2 { print $NF }' "$package/README.md" | sort > all_blocks
sort -u used_blocks | diff -u all_blocks - || fail "README.md and this script have different blocks"
