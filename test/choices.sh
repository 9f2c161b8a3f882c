#!/bin/sh
# The most swaps to try, and targets to set aside. It's a script of its own so that it runs alongside.
set -e
exec python3 "$(dirname "$0")/largest.py" choices
