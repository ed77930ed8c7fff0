#!/bin/sh
# Runs the built program with settings as large as a big cloud's, in several shapes.
. "$(dirname "$0")/helpers.sh"

echo '{"proxies": {}}' > none.json

# Each run takes a few seconds, and over a minute if every network or link is tried for each hop.
expect_diff() {
  expect_exit "$2" timeout 30 "$PROGRAM" diff cloud.json "$1" many
  expect_equal "$(tail -n 1 out)" "$3 of 400,000 requests would be attributed differently"
}

# Shares 10,000 blocks among $1 proxies, which have the start of each. $2 spells an address from its
# last three numbers, and the prefix lengths go from $3 to $4. Half of the requests come from a
# block's first address, and the others from outside its network.
try_shape() {
  echo "Trying the shape $*. Exit code 124 would mean too slow."
  awk -v proxies="$1" -v form="$2" -v shortest="$3" -v longest="$4" 'BEGIN {
    printf "{\"proxies\": {"
    for (p = 0; p < proxies; p++) {
      printf "%s\"p%d\": {\"forwards_to\": [\"p0\", \"server\"], \"addresses\": [", p ? "," : "", p
      for (i = p; i < 10000; i += proxies) {
        bits = shortest + i % (longest - shortest + 1)
        printf "%s\"" form "/%d\"", i == p ? "" : ",", i / 256, i % 256, 0, bits
      }
      printf "]}"
    }
    print "}}"
    for (i = 0; i < 400000; i++) printf form " 203.0.113.9\n", i % 39, i % 251, i % 2 * 128 > "many"
  }' > cloud.json
  expect_diff cloud.json 0 0
  expect_diff none.json 1 200,000
}

try_shape 1 '11.%d.%d.%d' 25 25
try_shape 1000 '::ffff:11.%d.%d.%d' 121 128
try_shape 10 'fe80:%x:%x:%x::%%eth0' 57 72
