#!/bin/sh
# Usage: slow/load.sh PROGRAM
#
# Runs the load that the program is tuned for. The expected reports came from a version that sent
# every student through every change from the first term, so they check the shortcuts.
set -eu

here=$(dirname "$0")
"$1" "$here/../samples/computing.txt" -n 5000000 | diff "$here/computing.out" -
"$1" "$here/../samples/sixty.txt" -n 1000000 | diff "$here/sixty.out" -
echo passed
