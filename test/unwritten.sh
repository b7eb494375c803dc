#!/bin/sh
# Runs the jobs that give back unwritten bytes, optimized. Each has a limit on its peak memory.
set -e
stet build bench/unwritten.stet -o tmp/unwritten
tmp/unwritten trim
