#!/bin/sh
# Runs three of the scripts at their full size, which includes a study that's at every limit. Set
# PROGRAM to the built server's full path.
set -e
scripts="$(cd "$(dirname "$0")/../test" && pwd)"
folder="$(mktemp -d)"
trap 'rm -rf "$folder"' EXIT
for name in largest strangers full_servers; do
  mkdir "$folder/$name"
  cd "$folder/$name"
  PORT="${PORT:-18090}" "$scripts/$name.py" --full
done
