#!/bin/sh
# The tests only run natively, and code that's quick there can copy on every edit as JavaScript.
set -e
stet run --js speed/main.stet -- 10000
stet build speed/main.stet -o tmp/speed
tmp/speed 100000
