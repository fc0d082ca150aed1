#!/bin/sh
# Adds the package to an empty project, as a user does, and then proves, releases and runs each of
# README.md's examples there. Stet proves the package again for each program, without the proofs
# saved in proofs/, so this can fail where `stet prove --thorough` passes.
set -eu

package=$(cd "$(dirname "$0")/.." && pwd)
scratch=$(mktemp -d)
trap 'rm -rf "$scratch"' EXIT

# Each Stet block is an example, and the block after it is what that prints. The shell block is
# the two commands that this script begins with.
mkdir "$scratch/examples"
awk -v folder="$scratch/examples" '
  /^```/ && file { file = ""; next }
  /^```stet$/ { file = folder "/" ++count ".stet"; next }
  /^```sh$/ { file = "/dev/null"; next }
  /^```/ { file = folder "/" count ".out"; next }
  file { print > file }
' "$package/README.md"

# A user doesn't have this machine's cache, which can keep a proof that a new search would miss.
export STET_CACHE="$scratch/cache"

mkdir "$scratch/empty"
cd "$scratch/empty"
stet new . tool empty
stet add "$package" local/shapecheck

for example in "$scratch"/examples/*.stet; do
  number=$(basename "$example" .stet)
  echo "README.md's example $number"

  # No example gets the proofs that were found for an earlier one.
  export STET_CACHE="$scratch/cache$number"
  cp -R "$scratch/empty" "$scratch/user$number"
  cd "$scratch/user$number"
  cp "$example" src/main.stet

  stet run > printed
  diff "$scratch/examples/$number.out" printed

  stet prove
  stet prove --thorough
  stet release -o out/example
  out/example > printed
  diff "$scratch/examples/$number.out" printed
done

echo "Each example was released, and printed what README.md shows."
