#!/bin/sh
# Checks the optimized build against the plain version, on recordings of up to half an hour.
set -e
stet build bench/compare.stet -o tmp/compare
tmp/compare
