#!/bin/sh
# Runs the jobs that clear a region, optimized. They have limits on their time and memory.
set -e
stet build bench/limits/clearing.stet -o tmp/clearing
tmp/clearing
