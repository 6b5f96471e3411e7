#!/bin/sh
# Runs the scripts in this folder on a built program, one at a time: slow/run.sh tmp/hubbench
# They need 4 CPUs to themselves, a few minutes, and up to 40 GB in the temporary folder.
set -eu

here=$(dirname "$(realpath "$0")")
export PROGRAM="$(realpath "$1")" PYTHONPATH="$here/../test"
folder=$(mktemp -d)
trap 'rm -rf "$folder"' EXIT
cd "$folder"
for script in "$here"/*.py; do
  python3 "$script"
  echo "$(basename "$script") passed"
done
