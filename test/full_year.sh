#!/bin/sh
# Plays the largest year through the built server. See support/full_year.py.
exec python3 "$(dirname "$0")/support/full_year.py" "$PROGRAM"
