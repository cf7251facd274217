#!/bin/sh
# Usage: slow/huge.sh PROGRAM
#
# Runs the scripts in test/ at full size. Give it an optimized build, which takes under a minute,
# and is the only kind that uses vector instructions.
set -eu

PROGRAM=$(realpath "$1")
export PROGRAM
tests=$(realpath "$(dirname "$0")/../test")
scratch=$(mktemp -d)
trap 'rm -r "$scratch"' EXIT
cd "$scratch"

"$tests/run.sh"
STUDENTS=10000000 CHAIN_LENGTH=126 "$tests/large.sh"
echo passed
