#!/bin/sh
# Runs the scripts with the backlog at its limit, which takes about ten minutes. Build first.
set -e
project=$(cd "$(dirname "$0")/.." && pwd)
folder=$(mktemp -d)
trap 'rm -rf "$folder"' EXIT
cd "$folder"
export PROGRAM="${PROGRAM:-$project/tmp/main}" PORT="${PORT:-7311}" SCANS=1000000
export STET_MEMORY=8G  # A million scans with two items each need this much room.
"$project/test/scale.py" --slow
"$project/test/ranking.py" --slow
"$project/test/memory.py" --slow
"$project/test/exhaustion.py" --slow
"$project/test/write_offs.py" --slow
"$project/test/lifts.py" --slow
"$project/test/contents.py" --slow
