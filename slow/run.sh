#!/bin/sh
# Runs the scripts that are too slow for the gate, each on an empty database. It needs psql.
# Run it from the project's top. It runs all of them, unless it's given some, as in
#
#     slow/run.sh slow/limits.py
set -eu
[ $# -gt 0 ] || set -- slow/*.py
stet build
project=$PWD
work=$(mktemp -d)
trap 'rm -rf "$work"' EXIT
export PORT="${PORT:-18431}"
export URL="http://127.0.0.1:$PORT" PROGRAM="$project/tmp/main" PYTHONPATH="$project/test"
for script in "$@"; do
  echo "$script"
  cd "$(mktemp -d "$work/XXXXXX")"
  DATA=$PWD/data "$project/kit/bin/with-database" python3 -B "$project/$script"
done
