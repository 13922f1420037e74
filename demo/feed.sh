#!/bin/sh
# Stands in for the sensors' logger. It plays a hot day in eight minutes, and then a cool evening.
# The sensor at Hale is silent for part of the afternoon.
set -e
cd "$(dirname "$0")"

echo "time,sensor,celsius" > readings.csv
for tick in $(seq 0 360); do
  rise=$((tick < 120 ? tick : tick < 240 ? 240 - tick : 0))
  now=$(date -u +%Y-%m-%dT%H:%M:%SZ)
  for sensor in Ashby:345 Mill:370 Hale:365 Moor:350 Wexcombe:340; do
    name=${sensor%:*}
    if [ "$name" = Hale ] && [ "$tick" -gt 140 ] && [ "$tick" -lt 200 ]; then continue; fi
    tenths=$((${sensor#*:} + rise * 4 / 3))
    echo "$now,$name,$((tenths / 10)).$((tenths % 10))"
  done >> readings.csv
  sleep 2
done
