#!/bin/sh
# The checks of true_best.py, with stands that are closed or reserved at times.
set -e
python3 "$(dirname "$0")/true_best.py" --restricted
