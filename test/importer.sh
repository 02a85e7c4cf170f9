#!/bin/sh
# Adds the package to a new program that says `must not panic`, and proves that program.
#
# A program inside this folder wouldn't do. There the prover uses all of the package's claims, and
# it accepts code that it refuses in an importer.
set -eu

package=$PWD
program=$(mktemp -d)
trap 'rm -rf "$program"' EXIT

stet new "$program" tool empty
cd "$program"
stet add "$package" local/exactsum

cat > src/main.stet <<'END'
import local/exactsum

must not panic

fn main() {
  terms = Env.args().filter_map(arg => arg.to_float())
  Console.print("{exactsum.sum(terms)}")
}
END

stet prove
