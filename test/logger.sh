#!/bin/sh
# Runs two rounds of the logger's full load, optimized. The digest of its positions, reports and
# bytes may only change when the rules for placement do.
set -e
stet build bench/logger.stet -o tmp/logger
test "$(tmp/logger 2)" = 2be003b8e2bccc73
