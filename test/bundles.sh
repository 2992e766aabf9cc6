#!/bin/sh
# Comparing every pair of 5,000 flag sets has to take under 10 seconds, in an optimized build.
set -e
stet build bench/bundles.stet -o tmp/bundles
tmp/bundles
