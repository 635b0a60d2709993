#!/bin/sh
# Runs test/large.sh on a trace of 15 million events. PROGRAM is the full path of an optimized build.
set -eu

project=$(cd "$(dirname "$0")/.." && pwd)
folder=$(mktemp -d)
trap 'rm -rf "$folder"' EXIT
cd "$folder"
SENDS=5000000 "$project/test/large.sh"
