#!/bin/sh
# Prices a hand with the most sites allowed, which takes minutes. Set PROGRAM to the built program.
set -eu

# The 24 sites are on a wheel's rim, 3 apart, and each is 2 from the hub. The spokes are cheapest.
wheel() {
  sites=$(seq -s ', ' -f 'P%g' 0 23)
  echo "places: Hub, $sites"
  for i in $(seq 0 23); do
    echo "segment Spoke $i: Hub, P$i, 2"
    echo "segment Rim $i: P$i, P$(((i + 1) % 24)), 3"
  done
  echo "card All: $sites"
}

game=$(mktemp)
trap 'rm -f "$game"' EXIT
wheel > "$game"
"$PROGRAM" hand "$game" All | grep -x 'cost: 48'
