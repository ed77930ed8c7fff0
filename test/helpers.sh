# What the scripts in this folder share. Each of them runs the built program, $PROGRAM, in an empty
# folder. This file has no #! line, so it isn't run as a test.
set -e
set -u

fail() {
  printf '%s\n' "$1" >&2
  exit 1
}

# Runs a command, saves what it prints in the files out and err, and checks its exit code.
expect_exit() {
  expected_code=$1
  shift
  code=0
  "$@" > out 2> err || code=$?
  [ "$code" = "$expected_code" ] ||
    fail "$*: expected exit code $expected_code, but got $code: $(cat err)"
}

# Runs a command with its errors among its output, to show the order that they come in.
with_errors_in_output() { "$@" 2>&1; }

expect_equal() { [ "$1" = "$2" ] || fail "expected '$2', but got '$1'"; }

expect_text() { grep -qF -- "$2" "$1" || fail "expected '$2' in $1, but got: $(cat "$1")"; }

expect_line_count() { expect_equal "$(($(wc -l < "$1")))" "$2"; }

# Writes settings to the file $1. Their one proxy has the network $2, and may forward to itself.
write_mesh() {
  printf '{"proxies": {"mesh": {"addresses": ["%s"], "forwards_to": ["mesh", "server"]}}}\n' "$2" > "$1"
}

# Prints $1 copies of the byte $2.
repeat_byte() { head -c "$1" /dev/zero | tr '\0' "$2"; }
