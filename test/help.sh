#!/bin/sh
# --help names both options, and exits with 0. It ends the program itself, so main.tests can't try it.
set -e
"$PROGRAM" --help > help.txt
grep -q -e --seed help.txt
grep -q -e --family help.txt
