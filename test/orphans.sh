#!/bin/sh
# Nobody checks a step while its owner, or anything that its command started, is still alive.
set -eu
. "$(dirname "$0")/helpers.sh"

# The booking is in the hands of a process that has left its parent's session.
cat > desk/book <<'END'
setsid sh -c 'echo $$ > "$REBOOK_CHANGE.orphan"; exec sleep 60' &
wait
END
cat > desk/check <<'END'
pid=$(cat "$REBOOK_CHANGE.orphan") || exit 3
if [ -e "/proc/$pid/exe" ]; then touch checked-too-soon; fi
exit 3
END

# Like ssh, this one closes the descriptors that it was given.
cat > desk/remote <<'END'
#!/usr/bin/env python3
import os, time
os.closerange(3, 1024)
with open(os.environ["REBOOK_CHANGE"] + ".orphan", "w") as file:
    print(os.getpid(), file=file)
time.sleep(60)
END
chmod +x desk/remote

# start_owner ID [COMMAND]
start_owner() {
  line=${2-. ./book}
  echo '{"id": "'"$1"'", "musicians": ["Ana"], "steps": [
    {"name": "freight", "run": "'"$line"'", "check": ". ./check", "irreversible": true}]}' > change.json
  "$PROGRAM" --desk desk run change.json > /dev/null &
  owner=$!
  wait_for_file "desk/$1.orphan"
  keeper=$(keeper_of $owner)
}

# A suspended owner isn't dead. When it's killed, the orphan goes too.
start_owner first
kill -STOP $owner
trap 'kill -KILL $owner' EXIT
expect_exit 4 rebook settle
trap - EXIT
kill -KILL $owner
expect_exit 1 rebook run change.json --wait 30s
expect_text out 'first: undone (freight: its command was interrupted)'

# If the keeper dies as well, the orphan keeps the change locked.
start_owner second
kill -STOP $owner
kill -KILL "$keeper" $owner
expect_exit 4 rebook settle
kill "$(cat desk/second.orphan)"
expect_exit 1 rebook run change.json --wait 30s

# Nor does a living owner go on while there's such an orphan.
start_owner third
kill -KILL "$keeper"
code=0
wait $owner || code=$?
kill "$(cat desk/third.orphan)"
test $code = 5
expect_exit 1 rebook run change.json --wait 30s

# `kill -9 $(pidof rebook)` kills both too, and then the booking may have closed its copy of the lock.
start_owner remote ./remote
kill -STOP $owner
kill -KILL "$keeper" $owner
trap 'kill "$(cat desk/remote.orphan)"' EXIT
expect_exit 4 rebook settle
trap - EXIT
kill "$(cat desk/remote.orphan)"
expect_exit 1 rebook run change.json --wait 30s

test ! -e desk/checked-too-soon
