#!/bin/sh
# Runs test/memory.stet with a thousand rooms, which have to fit in 200 MB. It takes about a minute.
set -e
cd "$(dirname "$0")/.."
stet build test/memory.stet -o tmp/memory
tmp/memory 1000
