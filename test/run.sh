#!/bin/sh
# Runs the built program, $PROGRAM, on real files and a real pipe.
set -eu

"$PROGRAM" --help | grep -q usage
"$PROGRAM" --help | grep -q -e '--title TEXT'

# README.md's first mat prints what it shows.
"$PROGRAM" --diameter 80 --height 95 -o first.png 2> summary
cmp - summary <<END
Print at 100%, on 297 x 210 mm paper (600 dpi).
The picture will look 47 x 41 mm. Traced 1,335,952 sight lines.
END

# A mat takes millions of sight lines, as a rough size.
"$PROGRAM" -o cat.png 2> summary
grep -Eq 'Traced [1-9],[0-9]{3},[0-9]{3} sight lines' summary

# It's the same on every run, whichever core does what, and it can go down a pipe.
"$PROGRAM" --sample cat -o /dev/stdout 2> /dev/null | cmp - cat.png

# A link to the drawing isn't overwritten either.
echo 'line 0 0 10 10' > drawing.txt
ln -s drawing.txt link.png
code=0
"$PROGRAM" drawing.txt -o link.png 2> error || code=$?
[ "$code" = 2 ]
grep -q 'would overwrite the drawing' error
grep -q 'line 0 0 10 10' drawing.txt

# Nor is any other file that isn't a PNG, by any name, even if it's standard output too.
for name in drawing.txt link.png; do
  code=0
  "$PROGRAM" -o $name >> drawing.txt 2> error || code=$?
  [ "$code" = 2 ]
  [ "$(cat error)" = "mirror-mat: $name: it isn't a PNG, so it wasn't replaced" ]
  [ "$(cat drawing.txt)" = 'line 0 0 10 10' ]
done

# Nothing is read from a named pipe or a device.
mkfifo pipe
timeout 20 cmp pipe cat.png &
timeout 20 "$PROGRAM" -o pipe 2> summary
wait $!
"$PROGRAM" -o /dev/null 2> summary

# A mat follows whatever standard output already has.
for name in /dev/stdout /dev/fd/1; do
  { echo first; "$PROGRAM" -o $name 2> summary; } > both
  { echo first; cat cat.png; } | cmp - both
done
