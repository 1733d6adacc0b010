#!/bin/sh
# Publishing proves every claim again, for any importer, which is stricter than `stet prove`. If even
# one fails, it still succeeds, but programs that trust the package can assume none of them.
set -eu

cd "$(dirname "$0")/.."
scratch=$(mktemp -d)
trap 'rm -rf "$scratch"' EXIT
mkdir "$scratch/releases"

fail() {
  cat "$scratch/report" >&2
  echo "wrong: $1" >&2
  exit 1
}

stet publish "$scratch/releases" territories 1.0 > "$scratch/report" 2>&1 ||
  fail "the package can't be published"
if grep -q not-assumed "$scratch/report"; then fail "a claim isn't proved for every importer"; fi
grep -qF 'Programs that trust territories will assume its claims.' "$scratch/report" ||
  fail "programs that trust the package won't assume its claims"
