#!/bin/sh
# Runs the jobs in which stretches and views could grow, optimized. Each has a time limit.
set -e
stet build bench/limits/growth.stet -o tmp/growth
tmp/growth
