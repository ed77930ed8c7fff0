#!/bin/sh
# Tests the output and exit codes of the built program.
. "$(dirname "$0")/helpers.sh"

cat > proxies.json <<'END'
{"proxies": {"balancer": {"addresses": ["10.0.1.0/24"], "forwards_to": ["server"]}}}
END
printf '[::ffff:10.0.1.5]:80 \377\000, 203.0.113.9\n' > requests
echo 'line 1: 203.0.113.9 (not a proxy); trusted: balancer 10.0.1.5' > expected

expect_exit 0 "$PROGRAM" trace proxies.json requests
diff expected out

cat requests | expect_exit 0 "$PROGRAM" trace proxies.json
diff expected out

echo '{"proxies": {}}' > none.json
expect_exit 0 "$PROGRAM" diff proxies.json proxies.json requests
expect_exit 1 "$PROGRAM" diff proxies.json none.json requests
expect_text out 'line 1: 203.0.113.9 -> 10.0.1.5'

gzip < requests > requests.gz
expect_exit 2 "$PROGRAM" diff proxies.json none.json requests.gz
expect_text out 'would be attributed differently'
expect_text err 'too few'

expect_exit 2 "$PROGRAM" trace missing requests
expect_text err 'no such file or folder'

expect_exit 0 "$PROGRAM" --help
expect_text out usage
