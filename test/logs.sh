#!/bin/sh
# Runs the built program, $PROGRAM, on a long access log, on huge fields, and with odd formats.
set -e
set -u

cat > mesh.json <<'END'
{"proxies": {"mesh": {"addresses": ["10.0.0.0/8"], "forwards_to": ["mesh", "server"]}}}
END
sed 's|10.0.0.0/8|10.0.0.0/25|' mesh.json > narrow.json
start='10.0.0.1 - - [06/Jan/2027:10:00:00 +0000] "GET / HTTP/1.1" 200 5 "-"'
believed='line 1: 203.0.113.9 (not a proxy); trusted: mesh 10.0.0.1'

# Half of these requests come through a proxy that the narrow settings leave out. The lines that
# follow them have no header.
awk -v start="$start" 'BEGIN {
  for (i = 0; i < 256000; i++) print start " \"curl/8.5.0\" \"203.0.113.9, 10.0.0." i % 256 "\""
  for (i = 0; i < 2000; i++) print start " \"6.6.6.6\""
}' > many
warning="realclient: 2,000 lines don't fit the log format; the first is line 256001"
"$PROGRAM" trace --log-format main mesh.json many > out 2>&1
test "$(grep -c ': 203.0.113.9 (not a proxy)' out)" = 256000
test "$(tail -n 1 out)" = "$warning"
"$PROGRAM" trace --log-format main --only 10.0.0.128/25 mesh.json many > out 2> err
test "$(wc -l < out)" -eq 128000
test "$(cat err)" = "$warning"
code=0
"$PROGRAM" diff --log-format main mesh.json narrow.json < many > out 2> err || code=$?
test "$code" = 1
tail -n 1 out | grep -q '^128,000 of 258,000 requests .*; 2,000 would still have an unknown client$'
test "$(cat err)" = "$warning"

# These settings trust every visitor and change no client, so the lines that don't fit give 2.
sed 's|10.0.0.0/8|0.0.0.0/0|' mesh.json > wide.json
code=0
"$PROGRAM" diff --log-format main mesh.json wide.json many > out 2>&1 || code=$?
test "$code" = 2
diff - out <<END
0 of 258,000 requests would be attributed differently; 2,000 would still have an unknown client
realclient: more hops would be trusted in 256,000 unchanged requests; the first is line 1
$warning
END

sed '1001,$s/^/a.log:/' many > prefixed
"$PROGRAM" trace --log-format main --only 203.0.113.9 mesh.json prefixed > out 2> err
test "$(wc -l < out)" -eq 1000
diff - err <<END
realclient: --only left out 255,000 requests stopped by a malformed hop; the first is line 1001
$warning
END

huge() { head -c 20000000 /dev/zero | tr '\0' "$1"; }

# The user agent and the start of the header are each 20 MB of one byte.
for byte in , '\\' ' ' a; do
  { printf '%s "' "$start"; huge "$byte"; printf '" "'; huge "$byte"; echo ',203.0.113.9"'; } > forged
  "$PROGRAM" trace --log-format main mesh.json forged > out
  test "$(cat out)" = "$believed"
done

huge '"' | "$PROGRAM" trace --log-format main mesh.json > out 2> err
test "$(cat out)" = "line 1: unknown (doesn't fit the log format); trusted: none"

# A format needn't be UTF-8, and may be longer than a file's name.
for fixed in "$(printf '\351')" "$(head -c 100000 /dev/zero | tr '\0' a)"; do
  printf '%s"10.0.0.1" "203.0.113.9"\n' "$fixed" > odd
  "$PROGRAM" trace --log-format "$fixed"'"$remote_addr" "$http_x_forwarded_for"' mesh.json odd > out
  test "$(cat out)" = "$believed"
done
