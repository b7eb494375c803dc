#!/bin/sh
# Runs the jobs that give back unwritten bytes, optimized. Each has a limit on its peak memory.
set -e
stet build bench/limits/unwritten.stet -o tmp/unwritten
for job in trim clear-large clear-small; do tmp/unwritten "$job"; done
for seed in $(seq 40); do tmp/unwritten drawn "$seed"; done
