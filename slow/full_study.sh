#!/bin/sh
# Runs a study that's at every limit. Set PROGRAM to the built server's full path.
set -e
script="$(cd "$(dirname "$0")/../test" && pwd)/largest.py"
folder="$(mktemp -d)"
trap 'rm -rf "$folder"' EXIT
cd "$folder"
PORT="${PORT:-18090}" "$script" --full
