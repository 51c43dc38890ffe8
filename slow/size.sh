#!/bin/sh
# Sizes a million long polls, which is some twenty replays of a few seconds for each policy. One of
# them has a heap that's a little too small. Run this in an empty folder, with PROGRAM set.
set -eu

"$PROGRAM" generate --requests 1000000 --rate 5000 --work 60s --bytes 16K > polls
(ulimit -t 180; exec "$PROGRAM" size polls --workers 30000 > report)
grep -q -- '--heap to use  *392M  *424M' report || { cat report; exit 1; }
