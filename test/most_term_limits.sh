#!/bin/sh
# Students who each have a limit for every season and term.
set -e
exec python3 "$(dirname "$0")/largest.py" most_term_limits
