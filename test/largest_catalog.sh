#!/bin/sh
# The catalog that takes the most memory.
set -e
exec python3 "$(dirname "$0")/largest.py" largest_catalog
