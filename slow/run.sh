#!/bin/sh
# Builds the server and runs the scripts in this folder on it, each in an empty folder. They take
# too long for the gate.
set -e
cd "$(dirname "$0")/.."
stet build
export PROGRAM="$PWD/tmp/main" PORT="${PORT:-8181}"
export URL="http://127.0.0.1:$PORT"
work=$(mktemp -d)
trap 'rm -rf "$work"' EXIT
for script in slow/*.stet; do
  stet build "$script" --dev -o "$work/script"
  (cd "$(mktemp -d "$work/XXXXXX")" && "$work/script")
  echo "$script passed"
done
