#!/bin/sh
# The same calls give the same class numbers, order of members and paths, on any number of cores.
set -eu

folder=$(mktemp -d)
trap 'rm -rf "$folder"' EXIT
stet build tests/fingerprint.stet -o "$folder/fingerprint"

STET_CORES=1 "$folder/fingerprint" > "$folder/expected"
test "$(wc -l < "$folder/expected")" -eq 7
for cores in 1 2 3 4 16; do
  echo "with STET_CORES=$cores"
  STET_CORES=$cores "$folder/fingerprint" > "$folder/found"
  diff "$folder/expected" "$folder/found"
done
