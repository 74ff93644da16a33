# What the scripts here share. This has no #! line, so it isn't run as a test.

# Runs the command after $1, saves its errors in the file err, and expects the exit code $1.
expect_exit() {
  expected_code=$1
  shift
  code=0
  "$@" 2> err || code=$?
  if [ "$code" != "$expected_code" ]; then
    echo "$*: expected exit code $expected_code, but got $code: $(cat err)" >&2
    exit 1
  fi
}

# Expects that the file $1 has the text $2.
expect_text() {
  grep -qF -- "$2" "$1" || { echo "expected '$2' in $1, but got: $(cat "$1")" >&2; exit 1; }
}

# Runs the command after $2, and expects the exit code $1 and a message that has $2.
expect_failure() {
  failure_code=$1
  message=$2
  shift 2
  expect_exit "$failure_code" "$@"
  expect_text err "$message"
}
