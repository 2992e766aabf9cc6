#!/bin/sh
# Builds with few flags have to stay quick while many costs are open, in an optimized build.
set -e
stet build bench/sparse.stet -o tmp/sparse
tmp/sparse
