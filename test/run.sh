#!/bin/sh
set -e
"$PROGRAM" "long heavy rollers" out > said
grep -q "a heavy swell" said
