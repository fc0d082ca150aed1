#!/bin/sh
# Adds the package to an empty project, as a user does. That proves it again without the proofs
# saved in proofs/, so it can fail where `stet prove --thorough` passes.
set -eu

package=$(cd "$(dirname "$0")/.." && pwd)
scratch=$(mktemp -d)
trap 'rm -rf "$scratch"' EXIT

# A user doesn't have this machine's cache, which can keep a proof that a new search would miss.
export STET_CACHE="$scratch/cache"

stet new "$scratch/user" tool empty
cd "$scratch/user"
stet add "$package" local/shapecheck

# The user's program is README.md's first example.
awk '/^```/ { inside = $0 == "```stet" && ++count == 1; next } inside' "$package/README.md" > src/main.stet
stet release
