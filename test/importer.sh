#!/bin/sh
# Makes a project of README.md's example, and checks that it runs, and that its author isn't warned
# of guards in this package. A `pub inline` function hands its own on to each caller.
set -eu
package=$PWD
project=$(mktemp -d)
trap 'rm -rf "$project"' EXIT
cd "$project"

stet new . tool empty
stet add "$package" lab/blockpool
sed -n '/^```stet/,/^```$/p' "$package/README.md" | grep -v '^```' > src/main.stet
report=$(stet check 2>&1)
echo "$report"
case $report in *"unproved guard"*) exit 1 ;; esac
test "$(stet run)" = "Sample A is inert"

# README.md's way to make a clean copy has to be the one that's tested.
recipe() { sed -n '/^fn clean_copy(/,/^}/p' "$1"; }
test "$(recipe src/main.stet)" = "$(recipe "$package/tests/clean_copy.tests")"
