#!/bin/sh
# Is test/full_year.sh with its plans in four-byte letters, so that one correction writes over 64 MiB.
# That takes half of a request's CPU limit, which a slow machine might pass. Run `stet build` first.
cd "$(dirname "$0")/.." || exit
exec python3 test/support/full_year.py tmp/main --wide
