#!/bin/sh
# Rebuilds images with the largest piece, the most pieces and the most blocks, and then a whole DVD.
# It takes about ten minutes, 15 GB of memory and 30 GB of disk. Set PROGRAM, BIN and PORT as for
# test/rebuild.py.
set -e
rebuild="$(dirname "$0")/../test/rebuild.py"
"$rebuild" 67108865 67108864 65536
"$rebuild" largest-repairs
"$rebuild" 1048576 16 16
"$rebuild" 16777216 16384 16
"$rebuild" 4700000000 4194304 16384
