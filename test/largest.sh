#!/bin/sh
# Runs the built program, $PROGRAM, on the largest sheet and on a very long drawing.
set -eu

"$PROGRAM" -o huge.png --paper 1000x1000 --dpi 1200 --diameter 400 --height 600 \
  --eye-distance 1500 --eye-height 1800 2> summary
[ "$(grep -c Warning summary)" = 0 ]

# The header says 47,244 pixels each way.
[ "$(od -An -tx1 -j16 -N8 huge.png | tr -d ' ')" = 0000b88c0000b88c ]

# A spiral of a million strokes.
awk 'BEGIN {
  printf "line"
  for (i = 0; i <= 1000000; i++) printf " %.3f %.3f", i * cos(i / 8000), i * sin(i / 8000)
  print ""
}' > spiral.txt
"$PROGRAM" spiral.txt -o spiral.png --mirror cone 2> summary
[ "$(grep -c Warning summary)" = 0 ]
