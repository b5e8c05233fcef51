#!/bin/sh
# Runs the built program, $PROGRAM, for what needs a real machine. It starts in an empty folder.
set -eu
examples=$(dirname "$0")/../examples

mkdir folder
cp "$examples/maple-glen.txt" folder/town.txt
chmod 640 folder/town.txt
"$PROGRAM" folder/town.txt plan --today 2027-01-07 > out
diff "$examples/maple-glen.plan.txt" out

# Several runs at once all get recorded, and the file keeps its permissions.
"$PROGRAM" folder/town.txt advertise 2027-02-09 --today 2027-01-07 > /dev/null &
"$PROGRAM" folder/town.txt advertise 2027-02-23 --today 2027-01-07 > /dev/null &
"$PROGRAM" folder/town.txt sent 2027-01-26 letters --today 2027-01-07 > /dev/null &
wait
[ "$(diff "$examples/maple-glen.txt" folder/town.txt | grep -c '^>')" = 5 ]
[ "$(diff "$examples/maple-glen.txt" folder/town.txt | grep -c '^<')" = 0 ]
ls -l folder/town.txt | grep -q '^-rw-r-----'
[ "$(ls -A folder)" = town.txt ]

# Today is the local date. These two zones are 25 hours apart, so they never share one.
for zone in EAST-14 WEST+11; do
  before=$(TZ=$zone date +%F)
  TZ=$zone "$PROGRAM" folder/town.txt plan > out || [ $? = 1 ]
  grep -q -e "as of ... $before" -e "as of ... $(TZ=$zone date +%F)" out
done

# Output that's lost isn't taken for success.
if [ -c /dev/full ]; then
  code=0
  "$PROGRAM" folder/town.txt plan --today 2027-01-07 > /dev/full 2> err || code=$?
  [ "$code" = 3 ]
fi
