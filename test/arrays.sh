#!/bin/sh
# Runs the jobs with 200,000 plain arrays, optimized. Each checks its own positions and its time.
set -e
stet build bench/arrays.stet -o tmp/arrays
tmp/arrays
