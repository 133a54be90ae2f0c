#!/bin/sh
# Checks that some SVGs' mats, as the built program $PROGRAM makes them, haven't changed by a byte.
set -eu

check() {
  echo "<svg>$2</svg>" > logo.svg
  "$PROGRAM" logo.svg -o mat.png 2> summary
  [ "$(cksum < mat.png)" = "$1" ]
}

# Every dark colour is the same ink.
disc='<circle cx="50" cy="50" r="50" fill="#1b1b1b"/>'
letter='d="M30 25h40v10H42v10h22v10H42v20H30z"'
check "3617153749 78718" "$disc"
check "3617153749 78718" "$disc<path $letter fill='#e63946'/>"
check "3617153749 78718" "$disc<path $letter fill='currentColor' color='red'/>"

# Every light one is the same paper.
check "1522154486 83094" "$disc<path $letter fill='#fff'/>"
check "1522154486 83094" "$disc<path $letter fill='#d4af37'/>"

# A stroke is drawn over its fill.
check "3127327632 97215" "<path $letter fill='yellow' stroke='navy' stroke-width='3'/>"
check "1742404584 87745" "$disc<path $letter fill='green' stroke='white' stroke-width='3'/>"
