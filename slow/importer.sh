#!/bin/sh
# Runs and proves the README's example in a new project. An importer proves many of this package's
# claims again, without proofs/found/, so a proof that only just passes here can fail there.
set -eu
package=$(cd "$(dirname "$0")/.." && pwd)
scratch=$(mktemp -d)
trap 'rm -rf "$scratch"' EXIT

cd "$scratch"
stet new app tool empty
cd app
stet add "$package" chat/splitdir
rm -f src/main.tests
sed -n '/^```stet/,/^```$/p' "$package/README.md" | grep -v '^```' > src/main.stet
test "$(stet run src/main.stet)" = "file 7
100000 names in 16 partitions
100001 names on 12 nodes"
stet prove
