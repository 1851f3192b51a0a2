#!/bin/bash
# Runs README.md's `sh` blocks as they're written, but on the built program and a free port.
set -eo pipefail

if ! command -v jq >/dev/null || ! curl --help all | grep -e --json >/dev/null; then
  echo "README.md's example needs jq, and curl 7.82 or later" >"$SKIP_FILE"
  exit 0
fi

sed -n '/^```sh$/,/^```$/p' "$(dirname "$0")/../README.md" | grep -v '^```' \
  | sed "s/:8080/:$PORT/" >example.sh

stet() { mkdir tmp && ln -s "$PROGRAM" tmp/main; }
mktemp() { echo data; }
trap 'kill $SERVER' EXIT
source example.sh >printed

for part in '"poor_adjustments"' '"standard_value"' '"times_used": 1'; do
  grep -q "$part" printed || { echo "the example didn't print $part"; cat printed; exit 1; }
done
