#!/bin/sh
# Runs slow/limits.py on an empty database. Run it from the project's top. It needs psql.
set -eu
stet build
project=$PWD
work=$(mktemp -d)
trap 'rm -rf "$work"' EXIT
cd "$work"
export PORT="${PORT:-18433}" PYTHONPATH=$project/test
DATA=$work/data PROGRAM=$project/tmp/main URL=http://127.0.0.1:$PORT \
  "$project/kit/bin/with-database" python3 -B "$project/slow/limits.py"
