#!/bin/sh
# Runs the scripts that draw mats at random on many more of them, in optimized builds. Run it
# from the project's top. It takes a few minutes.
set -eu

stet build test/every_line.stet -o tmp/every_line
tmp/every_line 100 400
stet build test/look.stet -o tmp/look
tmp/look 100 2000
stet build test/look_for_clutter.stet -o tmp/look_for_clutter
tmp/look_for_clutter 300 10000
