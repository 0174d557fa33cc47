#!/bin/sh
# Adds this package to a new program, and releases and runs the example in README.md.
#
# An importer proves the package's claims again, under stricter rules and without proofs/found/. So
# a proof can pass here and still stop every user's release. This takes about five minutes.
set -eu

package=$(cd "$(dirname "$0")/.." && pwd)
scratch=$(mktemp -d)
trap 'rm -rf "$scratch"' EXIT

stet new "$scratch/guide" tool empty > /dev/null
cd "$scratch/guide"
sed -n '/^```stet$/,/^```$/p' "$package/README.md" | grep -v '^```' > src/main.stet

stet add "$package" museum/captions > "$scratch/added"
if grep -E 'panic|unproved|may not terminate' "$scratch/added"; then
  echo "stet add warns the package's users" >&2
  exit 1
fi

stet check > "$scratch/checked" 2>&1
if grep -iE 'warning|allow\(' "$scratch/checked" src/main.stet; then
  echo "the example gets a warning, or has to silence one" >&2
  exit 1
fi

stet release --fresh
test "$(out/main)" = "A sailor's valentine.
A ship's bell…"
stet prove deps
echo "an importer can release the example, and prove all of the package's claims"
