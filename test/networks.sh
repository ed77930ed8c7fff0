#!/bin/sh
# Runs the built program, $PROGRAM, with as many networks as a large cloud publishes.
set -e
set -u

# The CDN has the lower half of each of 10,000 blocks.
awk 'BEGIN {
  printf "{\"proxies\": {\"cdn\": {\"forwards_to\": [\"server\"], \"addresses\": ["
  for (i = 0; i < 10000; i++) printf "%s\"11.%d.%d.0/25\"", i ? "," : "", i / 256, i % 256
  print "]}}}"
}' > cloud.json
echo '{"proxies": {}}' > none.json
awk 'BEGIN {
  for (i = 0; i < 400000; i++) printf "11.%d.%d.%d 203.0.113.9\n", i % 39, i % 251, i % 2 * 128
}' > many

# This takes a few seconds, and over a minute if each network is tried in turn.
code=0
timeout 30 "$PROGRAM" diff cloud.json cloud.json many > out || code=$?
test "$code" = 0 || { echo "exit code $code, where 124 means too slow"; exit 1; }
test "$(cat out)" = '0 of 400,000 requests would be attributed differently'

timeout 30 "$PROGRAM" diff cloud.json none.json many > out || code=$?
test "$code" = 1
test "$(tail -n 1 out)" = '200,000 of 400,000 requests would be attributed differently'
