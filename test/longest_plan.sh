#!/bin/sh
# The catalog that takes longest to plan.
set -e
exec python3 "$(dirname "$0")/largest.py" longest_plan
