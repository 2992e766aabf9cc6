#!/bin/sh
# Finds thousands of suspects among 100,000 builds, which takes too long for the gate.
set -e
stet build bench/suspects.stet -o tmp/suspects
tmp/suspects
