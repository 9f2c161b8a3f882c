#!/bin/sh
# The most targets that a report has to set aside for a student's limits.
set -e
exec python3 "$(dirname "$0")/largest.py" most_targets_set_aside
