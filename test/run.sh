#!/bin/sh
set -e
"$PROGRAM" "long heavy rollers" | grep -q "a heavy swell"
