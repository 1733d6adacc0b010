#!/bin/sh
# Publishing proves every claim again, for any importer, which is stricter than `stet prove`. If even
# one fails, it still succeeds, but programs that trust the package can assume none of them.
# Run this from the package's folder.
set -eu

scratch=$(mktemp -d)
trap 'rm -rf "$scratch"' EXIT

# Publishing writes package.proved beside the source, so it's given a copy.
cp -R . "$scratch/territories"
cd "$scratch/territories"
mkdir ../releases

fail() {
  cat ../report >&2
  echo "wrong: $1" >&2
  exit 1
}

stet publish ../releases 1.0 > ../report 2>&1 || fail "the package can't be published"
if grep -q not-assumed ../report; then fail "a claim isn't proved for every importer"; fi
grep -qF 'Programs that trust territories will assume its claims.' ../report ||
  fail "programs that trust the package won't assume its claims"
