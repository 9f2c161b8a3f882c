#!/bin/sh
# The most swaps to try in a plan.
set -e
exec python3 "$(dirname "$0")/largest.py" most_swaps
