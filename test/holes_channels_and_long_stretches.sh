#!/bin/sh
# Runs the jobs with many holes, crowds of channels and stretches of over 1 GiB, optimized. Each has
# a time limit. They run in turn, since scripts run side by side and would slow each other down.
set -e
for jobs in holes channels long_stretches; do
  stet build "bench/limits/$jobs.stet" -o "tmp/$jobs"
  "tmp/$jobs"
done
