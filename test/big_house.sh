#!/bin/sh
# Runs the built server with far more chores and trips than a house would have.
exec python3 "$(dirname "$0")/support/big_house.py" "$PROGRAM"
