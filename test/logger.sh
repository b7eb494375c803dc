#!/bin/sh
# Runs two rounds of the logger's full load, optimized. The digest of its positions, reports and
# bytes is the one that the package gave before it had a sieve.
set -e
stet build bench/logger.stet -o tmp/logger
test "$(tmp/logger 2)" = 36551c4203450bbb
