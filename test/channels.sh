#!/bin/sh
# Runs the jobs with channels of one stride and many lengths, optimized. Each has to take under 2 s.
set -e
stet build bench/channels.stet -o tmp/channels
tmp/channels
