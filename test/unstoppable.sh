#!/bin/sh
# A change whose command can't be stopped keeps its musicians, and holds up no other change.
set -eu
. "$(dirname "$0")/helpers.sh"

# Each owner dies with its coach booked. The undo of the first hangs, and will outlive its keeper.
echo 'touch "$REBOOK_CHANGE.coach"; echo $$ > "$REBOOK_CHANGE.began"; exec sleep 60' > desk/book
echo 'echo $$ > orphan; exec sleep 60' > desk/a.undo
echo 'rm b.coach' > desk/b.undo
for id in a b; do
  echo '{"id": "'$id'", "musicians": ["'$id'"], "steps": [
    {"name": "coach", "run": ". ./book", "check": "test -e '$id'.coach || exit 3", "undo": ". ./'$id'.undo"},
    {"name": "freight", "run": "true", "check": "exit 3", "irreversible": true}]}' > change.json
  "$PROGRAM" --desk desk run change.json > /dev/null &
  wait_for_file desk/$id.began
  kill -KILL $!
  flock desk/owners/$id true
done

"$PROGRAM" --desk desk report > out 2> err &
reporter=$!
wait_for_file desk/orphan
trap 'kill "$(cat desk/orphan)"' EXIT
kill -KILL "$(keeper_of $reporter)"
code=0
wait $reporter || code=$?

expect_text err "rebook: a command of a can't be stopped, so settle it later"
expect_text out 'a: unsettled (undoing coach)'
expect_text out 'b: undone'
expect_text out 'a (reserved by a)'
test $code = 5
test ! -e desk/b.coach
