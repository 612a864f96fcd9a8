#!/bin/sh
# What only the built program, $PROGRAM, can show: real cores, a real pipe and the largest boxes.
set -eu

STET_CORES=1 "$PROGRAM" 1x1x5 1x2x3 > one_core
"$PROGRAM" 1x1x5 1x2x3 > all_cores
cmp one_core all_cores

# Here the scouts and the crew both find cutouts.
STET_CORES=1 "$PROGRAM" 1x1x11 1x2x7 --limit 12000 > one_core
"$PROGRAM" 1x1x11 1x2x7 --limit 12000 > all_cores
cmp one_core all_cores

# This search would take far too long to finish, so it has to print as it goes, and stop with head.
timeout 60 "$PROGRAM" 1x3x8 1x5x5 | head -n 4 | grep -q '^Cutout 1'

# Boxes of 1,024 squares are searched until the time runs out, and nothing goes wrong meanwhile.
status=0
timeout 3 "$PROGRAM" 1x2x170 1x18x26 > /dev/null 2> errors || status=$?
[ "$status" -eq 124 ]
[ ! -s errors ]

# Output that's lost is reported, though it's written while the search goes on.
status=0
"$PROGRAM" 1x1x5 1x2x3 > /dev/full 2> errors || status=$?
[ "$status" -eq 3 ]
[ "$(cat errors)" = 'onenet: output was lost: "standard output": the disk is full' ]
