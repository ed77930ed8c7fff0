#!/bin/sh
# Runs the built program on a long access log, on huge fields, and with odd formats.
. "$(dirname "$0")/helpers.sh"

write_mesh mesh.json 10.0.0.0/8
write_mesh narrow.json 10.0.0.0/25
start='10.0.0.1 - - [06/Jan/2027:10:00:00 +0000] "GET / HTTP/1.1" 200 5 "-"'
believed='line 1: 203.0.113.9 (not a proxy); trusted: mesh 10.0.0.1'

# Half of these requests come through a proxy that the narrow settings leave out. The lines that
# follow them have no header.
awk -v start="$start" 'BEGIN {
  for (i = 0; i < 256000; i++) print start " \"curl/8.5.0\" \"203.0.113.9, 10.0.0." i % 256 "\""
  for (i = 0; i < 2000; i++) print start " \"6.6.6.6\""
}' > many
warning="realclient: 2,000 lines don't fit the log format; the first is line 256001"
expect_exit 0 with_errors_in_output "$PROGRAM" trace --log-format main mesh.json many
expect_equal "$(grep -c ': 203.0.113.9 (not a proxy)' out)" 256000
expect_equal "$(tail -n 1 out)" "$warning"
expect_exit 0 "$PROGRAM" trace --log-format main --only 10.0.0.128/25 mesh.json many
expect_line_count out 128000
expect_equal "$(cat err)" "$warning"
unknown='2,000 would still have an unknown client'
expect_exit 1 "$PROGRAM" diff --log-format main mesh.json narrow.json < many
expect_equal "$(tail -n 1 out)" "128,000 of 258,000 requests would be attributed differently; $unknown"
expect_equal "$(cat err)" "$warning"

# These settings trust every visitor and change no client, so the lines that don't fit give 2.
write_mesh wide.json 0.0.0.0/0
expect_exit 2 with_errors_in_output "$PROGRAM" diff --log-format main mesh.json wide.json many
diff - out <<END
0 of 258,000 requests would be attributed differently; $unknown
realclient: more hops would be trusted in 256,000 unchanged requests; the first is line 1
$warning
END

sed '1001,$s/^/a.log:/' many > prefixed
expect_exit 0 "$PROGRAM" trace --log-format main --only 203.0.113.9 mesh.json prefixed
expect_line_count out 1000
diff - err <<END
realclient: --only left out 255,000 requests stopped by a malformed hop; the first is line 1001
$warning
END

huge() { repeat_byte 20000000 "$1"; }

# The user agent and the start of the header are each 20 MB of one byte.
for byte in , '\\' ' ' a; do
  { printf '%s "' "$start"; huge "$byte"; printf '" "'; huge "$byte"; echo ',203.0.113.9"'; } > forged
  expect_exit 0 "$PROGRAM" trace --log-format main mesh.json forged
  expect_equal "$(cat out)" "$believed"
done

huge '"' | expect_exit 0 "$PROGRAM" trace --log-format main mesh.json
expect_equal "$(cat out)" "line 1: unknown (doesn't fit the log format); trusted: none"

# A format needn't be UTF-8, and may be longer than a file's name.
for fixed in "$(printf '\351')" "$(repeat_byte 100000 a)"; do
  printf '%s"10.0.0.1" "203.0.113.9"\n' "$fixed" > odd
  format=$fixed'"$remote_addr" "$http_x_forwarded_for"'
  expect_exit 0 "$PROGRAM" trace --log-format "$format" mesh.json odd
  expect_equal "$(cat out)" "$believed"
done
