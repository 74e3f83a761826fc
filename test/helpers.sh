# What the scripts in this folder share. It has no #! line, so it isn't run as a test.
set -eu

# Runs the function that's named, in a new folder, so that it can't depend on another one's files.
check() {
  echo "$1"
  mkdir "$1"
  (cd "$1"; "$1")
  rm -r "$1"
}

# Runs a command, saves what it prints in the files out and err, and checks its exit code.
expect_exit() {
  expected_code=$1
  shift
  code=0
  "$@" > out 2> err || code=$?
  if [ "$code" != "$expected_code" ]; then
    echo "$*: expected exit code $expected_code, but got $code: $(cat err)"
    exit 1
  fi
}

# Checks all of the last command's output. It takes what printf does.
expect_output() {
  printf "$@" | cmp - out
}

# Checks that the last command's message holds this text.
expect_message() {
  grep -qF -- "$1" err || { echo "expected '$1' in the message, but got: $(cat err)"; exit 1; }
}
