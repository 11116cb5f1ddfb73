#!/bin/sh
# Runs test/overrun.py on more parks than the gate has time for. Run `stet build` first.
set -eu
top=$(cd "$(dirname "$0")/.." && pwd)
scratch=$(mktemp -d)
trap 'rm -r "$scratch"' EXIT
cd "$scratch"
PROGRAM=${PROGRAM:-$top/tmp/main} "$top/test/overrun.py" 120
