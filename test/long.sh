#!/bin/sh
# Runs the jobs in stretches of over 1 GiB, optimized. Each has to take under 2 s.
set -e
stet build bench/long.stet -o tmp/long
tmp/long
