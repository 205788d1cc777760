#!/bin/sh
# Runs every script in test/ with the backlog at its limit, and with its slow checks too. That takes
# about twenty minutes. Build first.
set -e
project=$(cd "$(dirname "$0")/.." && pwd)
folder=$(mktemp -d)
trap 'rm -rf "$folder"' EXIT
cd "$folder"
export PROGRAM="${PROGRAM:-$project/tmp/main}" PORT="${PORT:-7311}" SCANS=1000000
export STET_MEMORY=8G  # A million scans with two items each need this much room.
for script in "$project"/test/*.py; do
  if [ -x "$script" ]; then "$script" --slow; fi
done
