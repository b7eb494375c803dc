#!/bin/sh
# Runs the jobs with 200,000 plain arrays, optimized. Each has to take under 2 s.
set -e
stet build bench/limits/arrays.stet -o tmp/arrays
tmp/arrays
