#!/bin/sh
# Runs the built program, $PROGRAM, on real files and a real pipe.
set -eu

"$PROGRAM" --help | grep -q usage
"$PROGRAM" --help | grep -q -e '--title TEXT'

# A mat takes millions of sight lines, as a rough size.
"$PROGRAM" -o cat.png 2> summary
grep -Eq 'Traced [1-9],[0-9]{3},[0-9]{3} sight lines' summary

# It's the same on every run, whichever core does what, and it can go down a pipe.
"$PROGRAM" --sample cat -o /dev/stdout 2> /dev/null | cmp - cat.png

# A link to the drawing isn't overwritten either.
echo 'line 0 0 10 10' > drawing.txt
ln -s drawing.txt link.png
code=0
"$PROGRAM" drawing.txt -o link.png 2> error || code=$?
[ "$code" = 2 ]
grep -q 'would overwrite the drawing' error
grep -q 'line 0 0 10 10' drawing.txt
