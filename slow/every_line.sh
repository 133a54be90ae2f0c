#!/bin/sh
# Compares 400 more mats with the plain version's, in an optimized build. Run it from the project's
# top. It takes a few minutes.
set -eu

stet build test/every_line.stet -o tmp/every_line
tmp/every_line 100 400
