#!/bin/sh
# Fitting and finding suspects each have to take under 10 seconds at full size, in an optimized build.
set -e
stet build bench/interactions.stet -o tmp/interactions
tmp/interactions
