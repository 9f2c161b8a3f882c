#!/bin/sh
# Many cancellations at a large university.
set -e
exec python3 "$(dirname "$0")/largest.py" most_students_some_delayed
