#!/bin/sh
# Runs the trials in test/ at full size, where the long trace has 15 million events. PROGRAM is the
# full path of an optimized build.
set -eu

project=$(cd "$(dirname "$0")/.." && pwd)
folder=$(mktemp -d)
trap 'rm -rf "$folder"' EXIT

for trial in "$project"/test/*.sh; do
  [ "$trial" != "$project/test/helpers.sh" ] || continue
  echo "${trial##*/}"
  mkdir "$folder/trial"
  (cd "$folder/trial" && SIZE=5000000 "$trial")
  rm -rf "$folder/trial"
done
