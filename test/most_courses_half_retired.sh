#!/bin/sh
# A full catalog with half of it retired.
set -e
exec python3 "$(dirname "$0")/largest.py" most_courses_half_retired
