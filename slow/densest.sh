#!/bin/sh
# The catalogs that have the most prerequisites. They take minutes, so the gate doesn't run them.
# Run this from the project's top, after `stet build`.
set -e
unset DATABASE_URL  # It needs an empty database, and overwrites what's there.
DATA=$(mktemp -d)
trap 'rm -rf "$DATA"' EXIT
export DATA PROGRAM=tmp/main PORT="${PORT:-8089}"
URL="http://127.0.0.1:$PORT" kit/bin/with-database python3 test/largest.py tangle groups fullest
