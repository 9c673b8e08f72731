#!/bin/sh
# Runs test/run.stet with 200,000 gifts, which is eight years of weekly giving by 500 people.
set -e
cd "$(dirname "$0")/.."
stet build
stet build test/run.stet --dev -o tmp/run

built=$PWD/tmp
folder=$(mktemp -d)
trap 'rm -rf "$folder"' EXIT
cd "$folder"
export PORT="${PORT:-8091}"
WEEKS=400 PROGRAM="$built/main" URL="http://127.0.0.1:$PORT" "$built/run"
