#!/bin/sh
# Students who each have every limit set. It's a script of its own so that it runs alongside.
set -e
exec python3 "$(dirname "$0")/largest.py" limited
