#!/bin/sh
# Deals every bundle of every caravan, and checks each with the tests' plain model. The search for
# a fair bundle isn't proved to end, so run this after any change to how bundles are made.
# Nor is it proved that the tags and labels find room, so run it after a change to layout.stet too.
set -e
cd "$(dirname "$0")/.."
for first in $(seq 1 37 999); do
  stet eval site/src/caravan.tests "check_caravans($first, $((first + 36)))" | grep '=> "checked"'
  stet eval site/src/layout.tests --for 2m "check_layouts($first, $((first + 36)))" | grep '=> "checked"'

  # There's no end to the drills, so these are a sample.
  seed=$((first * 1000003))
  stet eval site/src/caravan.tests "check_drills($seed, $((seed + 3)))" | grep '=> "checked"'
done
