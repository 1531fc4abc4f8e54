#!/bin/sh
set -e
"$PROGRAM" Ndar "long heavy rollers" out > said
grep -q "a heavy swell" said
