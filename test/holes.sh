#!/bin/sh
# Runs the jobs with holes that are too short for their arrays, optimized. Each has a time limit.
set -e
stet build bench/holes.stet -o tmp/holes
tmp/holes
