#!/bin/sh
# Runs the built program, $PROGRAM, on the largest sheet, very long drawings and the slowest view.
set -eu

"$PROGRAM" -o huge.png --paper 1000x1000 --dpi 1200 --diameter 400 --height 600 \
  --eye-distance 1500 --eye-height 1800 2> summary

# None of the cat is left off, but the table is seen between its ears.
[ "$(grep Warning summary)" = \
  'Warning: the captions, the ruler or the table will show inside the picture.' ]

# The header says 47,244 pixels each way.
[ "$(od -An -tx1 -j16 -N8 huge.png | tr -d ' ')" = 0000b88c0000b88c ]

# The longest title fits on it too.
"$PROGRAM" -o titled.png --paper 1000x1000 --dpi 1200 --diameter 400 --height 600 \
  --eye-distance 1500 --eye-height 1800 --title "ÉÉÉÉÉÉÉÉÉÉ&&&&&&&&&&8888888888" 2> titled_summary
cmp summary titled_summary
[ "$(wc -c < titled.png)" -gt "$(wc -c < huge.png)" ]

# The largest box is searched for clutter from end to end. Only a spot is left of this square.
square='rect x="-50" y="-50" width="100" height="100"'
echo "<svg><$square/><$square fill='#fff'/><circle r='.1'/></svg>" > covered.svg
timeout 30 "$PROGRAM" covered.svg -o covered.png --size 5000 --paper 1000x1000 --dpi 1200 \
  --diameter 400 --height 300 --eye-distance 1500 --eye-height 3000 2> summary
[ "$(grep -c Warning summary)" = 0 ]

# A spiral of a million strokes.
awk 'BEGIN {
  printf "line"
  for (i = 0; i <= 1000000; i++) printf " %.3f %.3f", i * cos(i / 8000), i * sin(i / 8000)
  print ""
}' > spiral.txt
"$PROGRAM" spiral.txt -o spiral.png --mirror cone 2> summary
[ "$(grep -c Warning summary)" = 0 ]

# A traced logo of 20,000 curve segments, as black and white blobs with outlines.
awk 'BEGIN {
  print "<svg>"
  for (i = 0; i < 5000; i++) {
    printf "<path fill=\"%s\" stroke=\"red\" stroke-width=\".1\" ", i % 3 ? "#000" : "#fff"
    printf "d=\"M%.3f %.3f", sqrt(i) * cos(i * 2.4), sqrt(i) * sin(i * 2.4)
    print "c1 0 2 1 2 2s-1 1-2 2-2-1-1-2 0-2 1-2\"/>"
  }
  print "</svg>"
}' > traced.svg
timeout 30 "$PROGRAM" traced.svg -o traced.png 2> summary
[ "$(grep -c Warning summary)" = 0 ]

# From the side, a cone's tip stretches the ink all the way to the margins. The sum is of the mat
# that the program made when it traced every sight line.
echo "dot 0 0 1" > spot.txt
"$PROGRAM" spot.txt -o tip.png --mirror cone --eye-distance 300 --size 80 2> summary
[ "$(cksum < tip.png)" = "3247024387 77074" ]
grep -q 'up to 79% of the drawing misses' summary
