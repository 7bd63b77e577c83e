#!/bin/sh
# Runs test/model.py on more seeds than the gate has time for. Run it from the project's top.
set -eu
stet build
project=$PWD
work=$(mktemp -d)
trap 'rm -rf "$work"' EXIT
cd "$work"
export PORT="${PORT:-18431}" SEEDS="${SEEDS:-3 4 5 6 7 8 9 10}"
DATA=$work/data PROGRAM=$project/tmp/main URL=http://127.0.0.1:$PORT \
  "$project/kit/bin/with-database" python3 "$project/test/model.py"
