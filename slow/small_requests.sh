#!/bin/sh
# Sends small requests to a slowed server, after the largest tables and runs. It needs perf. Set
# PROGRAM to the built server's full path.
set -e
script="$(cd "$(dirname "$0")/../test" && pwd)/small_requests.py"
folder="$(mktemp -d)"
trap 'rm -rf "$folder"' EXIT
cd "$folder"
PORT="${PORT:-18090}" "$script" --full
