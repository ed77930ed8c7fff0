#!/bin/sh
# Runs the built program on many requests, a huge forged header and a very long route.
. "$(dirname "$0")/helpers.sh"

write_mesh mesh.json 10.0.0.0/8
write_mesh narrow.json 10.0.0.0/25
believed='line 1: 203.0.113.9 (not a proxy); trusted: mesh 10.0.0.1'

# Half of these requests come through a proxy that the narrow settings leave out.
awk 'BEGIN { for (i = 0; i < 256000; i++) print "10.0.0.1 203.0.113.9, 10.0.0." i % 256 }' > many
expect_exit 0 "$PROGRAM" trace mesh.json many
expect_equal "$(grep -c ': 203.0.113.9 (not a proxy)' out)" 256000
grep 'mesh 10.0.0.9 >' out > expected
expect_exit 0 "$PROGRAM" trace --only ::ffff:10.0.0.9 mesh.json many
expect_line_count out 1000
cmp expected out
expect_exit 1 "$PROGRAM" diff mesh.json narrow.json many
expect_equal "$(tail -n 1 out)" '128,000 of 256,000 requests would be attributed differently'

{ printf '10.0.0.1 '; repeat_byte 50000000 ,; echo 203.0.113.9; } > forged
expect_exit 0 "$PROGRAM" trace mesh.json forged
expect_equal "$(cat out)" "$believed"
expect_exit 0 "$PROGRAM" diff mesh.json narrow.json forged
expect_equal "$(cat out)" '0 of 1 request would be attributed differently'
expect_exit 0 "$PROGRAM" trace --only 192.0.2.4 mesh.json forged
cmp /dev/null out

# One huge forged entry, which is an address with a zone, or has a bad port.
for start in 'fe80::1%' '1:'; do
  { printf '10.0.0.1 %s' "$start"; repeat_byte 50000000 a; echo ,203.0.113.9; } > forged
  expect_exit 0 "$PROGRAM" trace mesh.json forged
  expect_equal "$(cat out)" "$believed"
done

awk 'BEGIN { printf "10.0.0.1 203.0.113.9"; for (i = 0; i < 1000000; i++) printf ",10.0.0.2" }' > long
expect_exit 0 "$PROGRAM" trace mesh.json long
expect_equal "$(cut -d ';' -f 1 out)" 'line 1: 203.0.113.9 (not a proxy)'
expect_equal "$(($(tr -cd '>' < out | wc -c)))" 1000000
mv out expected
expect_exit 0 "$PROGRAM" trace --only 203.0.113.9 mesh.json long
cmp expected out
