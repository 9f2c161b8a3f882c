#!/bin/sh
# A full catalog with half of it retired. It's a script of its own so that it runs alongside.
set -e
exec python3 "$(dirname "$0")/largest.py" retired
