#!/bin/sh
# A pretend supplier: `supplier book|cancel|has`. Each booking is a file in bookings/.
# Set SLOW to a step's name to make booking it take a minute, or DOWN to make that fail.
set -eu
mkdir -p bookings
booking="bookings/$REBOOK_CHANGE.$REBOOK_STEP"

case $1 in
  book)
    if [ "${DOWN-}" = "$REBOOK_STEP" ]; then echo "no answer from the supplier" >&2; exit 1; fi
    echo "$REBOOK_MUSICIANS" >> "$booking"
    if [ "${SLOW-}" = "$REBOOK_STEP" ]; then sleep 60; fi
    ;;
  cancel) rm "$booking" ;;
  has) [ -e "$booking" ] || exit 3 ;;
esac
