#!/bin/bash
# Runs README.md's first example as it's shown, and compares what it prints with what's shown.
set -euo pipefail

if ! command -v jq > /dev/null || ! curl --json '' --version > /dev/null; then
  echo "It needs jq, and a curl that has --json." > "$SKIP_FILE"
  exit 0
fi

# Prints README.md's first block in this language.
block() { sed -n "/^\`\`\`$1\$/,\$p" "$(dirname "$0")/../README.md" | sed '1d; /^```$/,$d'; }

DAY_SECONDS=1 "$PROGRAM" > /dev/null &
server=$!
trap 'kill $server; wait $server' EXIT
curl -s --retry 30 --retry-delay 1 --retry-connrefused "$URL/healthz" > /dev/null

block bash | sed "s/127.0.0.1:8080/127.0.0.1:$PORT/" > example.sh
timeout 120 bash -e example.sh > printed
block text | diff - printed
