#!/usr/bin/env bash
# README.md's examples run as they're shown, in a project that adds this package, and its ban on
# assumed caps stops that project's build.

set -euo pipefail

package=$PWD
project=$(mktemp -d)
trap 'rm -r "$project"' EXIT
cd "$project"
mkdir src
cp "$package/package.stet" .
stet add "$package" storage/admission > /dev/null

fail() {
  echo "$1"
  exit 1
}

# Prints README.md's nth block of code, counting from 1.
block() {
  awk -v n="$1" '/^```/ { fences++; next } fences == 2 * n - 1' "$package/README.md"
}

expect_output() {
  stet run src/main.stet > printed
  diff -u - printed <<< "$1"
}

[[ -z $(block 6) ]] || fail "README.md has an example that this script doesn't run"

block 1 > src/main.stet
expect_output "$(block 2)"

# The other two are fragments, so they're given the first one's import and constant.
preamble=$(block 1 | grep -E '^(import|const) ')

cat > src/main.stet <<END
$preamble

$(block 3)

fn main() {
  read_type = register<Read>(0s, [free("offset"), per_byte("length", 2ms, divided_by: mib)])
  scan = register<Scan>(0s, [admission.per_item("rows", 4us), per_byte("bytes", 2ms, mib)])
  Console.print("{read_type.projection.cost} {scan.projection.cost}")
}
END
expect_output '2ms 6ms'

cat > src/main.stet <<END
$preamble

data Append { payload: List<u8> }

fn main() {
$(block 4 | sed 's/^/  /')
  Console.print("{append.projection.cost}")
}
END
expect_output '2.2ms'

expect_ban() {
  { cat unlimited; echo "$1"; } > package.stet
  if stet build src/main.stet --dev -o banned > log 2>&1; then
    fail "this didn't stop the build: $1"
  fi

  grep -q 'over-limits: .*register_with_assumed_caps' log || fail "$(cat log)"
}

cp package.stet unlimited

# Any function can be banned by name, but this only catches one that's marked by `weakens`.
expect_ban $'limits src/main.stet\n  nobody may use other opt-outs'
expect_ban "$(block 5)"

# The ban leaves plain registration alone.
block 1 > src/main.stet
expect_output "$(block 2)"
