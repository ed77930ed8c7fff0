#!/bin/sh
# Runs the built program, $PROGRAM, on many requests, a huge forged header and a very long route.
set -e
set -u

cat > mesh.json <<'END'
{"proxies": {"mesh": {"addresses": ["10.0.0.0/8"], "forwards_to": ["mesh", "server"]}}}
END
sed 's|10.0.0.0/8|10.0.0.0/25|' mesh.json > narrow.json

# Half of these requests come through a proxy that the narrow settings leave out.
awk 'BEGIN { for (i = 0; i < 256000; i++) print "10.0.0.1 203.0.113.9, 10.0.0." i % 256 }' > many
"$PROGRAM" trace mesh.json many > out
test "$(grep -c ': 203.0.113.9 (not a proxy)' out)" = 256000
grep 'mesh 10.0.0.9 >' out > expected
"$PROGRAM" trace --only ::ffff:10.0.0.9 mesh.json many > out
test "$(wc -l < out)" -eq 1000
cmp expected out
code=0
"$PROGRAM" diff mesh.json narrow.json many > out || code=$?
test "$code" = 1
test "$(tail -n 1 out)" = '128,000 of 256,000 requests would be attributed differently'

{ printf '10.0.0.1 '; head -c 50000000 /dev/zero | tr '\0' ,; echo 203.0.113.9; } > forged
"$PROGRAM" trace mesh.json forged > out
test "$(cat out)" = 'line 1: 203.0.113.9 (not a proxy); trusted: mesh 10.0.0.1'
"$PROGRAM" diff mesh.json narrow.json forged > out
test "$(cat out)" = '0 of 1 request would be attributed differently'
"$PROGRAM" trace --only 192.0.2.4 mesh.json forged > out
test ! -s out

# One huge forged entry, which is an address with a zone, or has a bad port.
for start in 'fe80::1%' '1:'; do
  { printf '10.0.0.1 %s' "$start"; head -c 50000000 /dev/zero | tr '\0' a; echo ,203.0.113.9; } > forged
  "$PROGRAM" trace mesh.json forged > out
  test "$(cat out)" = 'line 1: 203.0.113.9 (not a proxy); trusted: mesh 10.0.0.1'
done

awk 'BEGIN { printf "10.0.0.1 203.0.113.9"; for (i = 0; i < 1000000; i++) printf ",10.0.0.2" }' > long
"$PROGRAM" trace mesh.json long > out
test "$(cut -d ';' -f 1 out)" = 'line 1: 203.0.113.9 (not a proxy)'
test "$(tr -cd '>' < out | wc -c)" -eq 1000000
"$PROGRAM" trace --only 203.0.113.9 mesh.json long > only
cmp out only
