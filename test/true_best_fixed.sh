#!/bin/sh
# The checks of true_best.py, with restrictions and with fixes, which change before the last repair.
set -e
python3 "$(dirname "$0")/true_best.py" --restricted --fixed
