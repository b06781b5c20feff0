#!/bin/sh
# Makes a project of README.md's code, and checks that its first example runs as shown.
set -eu
package=$PWD
project=$(mktemp -d)
trap 'rm -rf "$project"' EXIT
cd "$project"

blocks() { sed -n '/^```'"$1"'/,/^```$/p' "$package/README.md"; }

stet new . tool empty
stet add "$package" lab/blockpool
blocks stet | sed '/^```$/q' | grep -v '^```' > src/main.stet
output=$(stet run)
test "$output" = "Sample A is inert"
test "$output" = "$(blocks text | grep -v '^```')"

# An author mustn't be warned of guards in this package, which a `pub inline` function would hand on
# to each caller. The demo, a move and the rest of README.md's code show that.
check() {
  report=$(stet check 2>&1) || { echo "$report"; exit 1; }
  case $report in *"unproved guard"*) echo "$report"; exit 1 ;; esac
}

sed 's|^import blockpool|import lab/blockpool|' "$package/demo/main.stet" > src/main.stet
echo 'fn archive(edit pool: Pool) { pool.move(notes, :root("old"), along: "next") }' >> src/main.stet
check
blocks stet | grep -v '^```' | sed '/^import/s/{/{ Link,/' > src/main.stet
check

# README.md's way to make a clean copy has to be the one that's tested.
recipe() { sed -n '/^fn clean_copy(/,/^}/p' "$1"; }
test "$(recipe src/main.stet)" = "$(recipe "$package/tests/clean_copy.tests")"
