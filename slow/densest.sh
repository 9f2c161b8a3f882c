#!/bin/sh
# The most prerequisites, and the most students delayed. It takes minutes, so the gate leaves it out.
# Run this from the project's top, after `stet build`.
set -e
unset DATABASE_URL  # It needs an empty database, and overwrites what's there.
DATA=$(mktemp -d)
trap 'rm -rf "$DATA"' EXIT
export DATA PROGRAM=tmp/main PORT="${PORT:-8089}"
URL="http://127.0.0.1:$PORT" kit/bin/with-database python3 test/largest.py \
  most_students_all_delayed most_prerequisites largest_groups largest_files every_limit_at_once
