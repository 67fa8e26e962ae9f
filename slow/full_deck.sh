#!/bin/sh
# Checks every report on a deck of 40 cards, which has 9,880 hands. Set PROGRAM to the built
# program's absolute path.
set -eu

project=$(cd "$(dirname "$0")/.." && pwd)
folder=$(mktemp -d)
trap 'rm -r "$folder"' EXIT
cd "$folder"
"$project/test/scale.py" 40
