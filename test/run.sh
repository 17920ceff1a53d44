#!/bin/sh
# Runs the demo through the built program, with a real shell.
set -eu
. "$(dirname "$0")/helpers.sh"
demo="$(dirname "$0")/../demo"
cp "$demo/supplier" desk

expect_exit 3 env DOWN=hotel "$PROGRAM" --desk desk run "$demo/vienna.json"
expect_text desk/logs/vienna.log 'no answer from the supplier'
printf 'Ana Ruiz\nBen Okafor\n' | diff - desk/bookings/vienna.coach
printf 'Ben Okafor\n' | diff - desk/bookings/vienna.freight

expect_exit 2 rebook run missing
expect_text err 'no such file or folder'

expect_exit 0 "$PROGRAM" --help
expect_text out usage
