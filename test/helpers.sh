# Shared by the scripts here. Each runs in an empty folder, with the built program in $PROGRAM.
mkdir desk

rebook() { "$PROGRAM" --desk desk "$@"; }

# Runs a command, saves what it prints in the files out and err, and checks its exit code.
expect_exit() {
  expected_code=$1
  shift
  code=0
  "$@" > out 2> err || code=$?
  if [ "$code" != "$expected_code" ]; then
    echo "$*: expected exit code $expected_code, but got $code: $(cat out err)"
    exit 1
  fi
}

expect_text() {
  grep -qF -- "$2" "$1" || { echo "expected '$2' in $1, but got: $(cat "$1")"; exit 1; }
}

wait_for_file() {
  for _ in $(seq 600); do
    if [ -s "$1" ]; then return; fi
    sleep 0.05
  done
  echo "$1 never appeared"
  exit 1
}

# Prints the id of the keeper of the rebook whose id is $1. That's the process that kills a command's
# tree when the command or its owner ends.
keeper_of() { pgrep -P "$1" -f '^stet-exec'; }
