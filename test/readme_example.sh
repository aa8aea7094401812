#!/bin/bash
# Runs the shell example in README.md against the built server, and compares what it prints with
# what README.md shows.
set -eu
readme="$(dirname "$0")/../README.md"

if ! command -v jq > /dev/null || ! curl --help all 2> /dev/null | grep -q -e --json; then
  echo "it needs jq, and curl 7.82 or later" > "$SKIP_FILE"
  exit 0
fi

block() { sed -n "/^\`\`\`$1\$/,/^\`\`\`\$/p" "$readme" | sed '1d;$d'; }

scratch=$(mktemp -d)
DATA="$scratch/data" ADMIN_EMAIL=you@example.com ADMIN_PASSWORD=a-long-password "$PROGRAM" &
server=$!
trap 'kill $server; wait $server || true; rm -rf "$scratch"' EXIT
curl -sf --retry 30 --retry-delay 1 --retry-connrefused "$URL/healthz" > /dev/null

block text > "$scratch/expected"
test -s "$scratch/expected"
TMPDIR="$scratch" bash -c "$(block bash | sed "s|http://127.0.0.1:8081|$URL|")" | diff "$scratch/expected" -
