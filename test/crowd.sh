#!/bin/sh
# The catalog that takes longest to plan. It's a script of its own so that it runs alongside.
set -e
exec python3 "$(dirname "$0")/largest.py" crowd
