#!/bin/sh
# The checks of test/busy_day.py, on an overloaded hub. No plan places more than 1,313 of its flights.
# Run it in an empty folder, with the built program's path in PROGRAM. It takes about a minute.
set -e
python3 "$(dirname "$0")/../test/busy_day.py" 160 1400 1295 200
