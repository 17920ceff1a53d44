#!/bin/sh
# Runs the demo through the built program, with a real shell.
set -eu
. "$(dirname "$0")/helpers.sh"
demo="$(dirname "$0")/../demo"
cp "$demo/supplier" desk
umask 002

expect_exit 3 env DOWN=hotel "$PROGRAM" --desk desk run "$demo/vienna.json"
expect_text desk/logs/vienna.log 'no answer from the supplier'
printf 'Ana Ruiz\nBen Okafor\n' | diff - desk/bookings/vienna.coach
printf 'Ben Okafor\n' | diff - desk/bookings/vienna.freight

# Another user of the desk's group could take the change over.
for file in desk/lock desk/changes desk/changes/* desk/owners desk/owners/* desk/logs desk/logs/*; do
  case $(stat -c %a "$file") in
    *664 | *775) ;;
    *) echo "the group can't write to $file"; exit 1 ;;
  esac
done

# Signal 3 isn't exit code 3, so the step isn't made.
echo '{"id": "quit", "musicians": ["Cy"], "steps": [
  {"name": "coach", "run": "touch made", "check": "ulimit -c 0; kill -QUIT $$", "undo": "rm made"}]}' > quit.json
expect_exit 1 rebook run quit.json
expect_text out 'its check exited with 131'
test ! -e desk/made

# The same goes for a signal to its whole group, which rebook sees for itself.
sed 's/"quit"/"group"/; s/-QUIT \$\$/-KILL 0/' quit.json > group.json
expect_exit 1 rebook run group.json
expect_text out 'its check was killed by signal 9'
test ! -e desk/made

expect_exit 2 rebook run missing
expect_text err 'no such file or folder'

expect_exit 0 "$PROGRAM" --help
expect_text out usage
