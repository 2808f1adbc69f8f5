#!/bin/sh
# Takes the built program, $PROGRAM, through a rush in the example shop, with real sockets, files,
# signals and time. It runs in an empty folder.
set -eu

# wait_for TEST...: waits up to a minute for the test to pass.
wait_for() {
  for _ in $(seq 300); do
    if "$@" > /dev/null 2>&1; then return; fi
    sleep 0.2
  done
  echo "still not true: $*"
  cat log shop/state/journal.log
  exit 1
}

journal_has() { grep -q "$1" shop/state/journal.log; }

# A mistyped folder isn't created.
if "$PROGRAM" -C shpo pin reviews off || "$PROGRAM" -C shpo unpin reviews; then exit 1; fi
test ! -e shpo

example=$(dirname "$0")/../example
mkdir shop
cp "$example/features.csv" "$example/shop.py" shop
sed "s/9400/$PORT/" "$example/dimmer.json" > shop/dimmer.json

python3 shop/shop.py "$PORT" &
shop=$!
trap 'kill $shop ${dimmer-}' EXIT
wait_for "$PROGRAM" -C shop check

"$PROGRAM" -C shop run 2> log &
dimmer=$!
touch shop/rush
wait_for journal_has 'reviews off: catalog is struggling'
wait_for journal_has 'reviews off: its trial failed.*its wait is now 10s'

# Several people pin at once, while the dimmer runs.
pins=
for feature in recommendations bundles stock-badges; do
  "$PROGRAM" -C shop pin $feature on --why 'a promotion' &
  pins="$pins $!"
done
for pin in $pins; do wait "$pin"; done

rm shop/rush
wait_for journal_has 'reviews kept: it passed its trial'

{ cat shop/features.csv; echo 'gift-wrap,optional,2,basket,,'; } > shop/edited
mv shop/edited shop/features.csv
wait_for journal_has 'gift-wrap on'

# The pins outlast the loss of the whole folder, even if somebody pins before the next poll.
mv shop/state shop/lost
"$PROGRAM" -C shop pin bundles on
grep -q 'written again' log
if "$PROGRAM" -C shop run; then exit 1; fi

# They outlast the loss of run.lock with it too. The dimmer is paused so that the pin comes first.
flock shop/state kill -STOP $dimmer
rm -r shop/state shop/run.lock
"$PROGRAM" -C shop pin reviews off
kill -CONT $dimmer
wait_for journal_has 'reviews unpinned: its new pin is lost'
if "$PROGRAM" -C shop run; then exit 1; fi

# A pin runs out by the real clock, and its feature goes off again.
"$PROGRAM" -C shop pin gift-wrap off
"$PROGRAM" -C shop pin gift-wrap on --for 2s
wait_for journal_has 'gift-wrap off: its pin has run out'
"$PROGRAM" -C shop pin gift-wrap on --for 2h
"$PROGRAM" -C shop status | grep -q 'gift-wrap  *on  *pinned, 120m left'
"$PROGRAM" -C shop unpin gift-wrap

kill -TERM $dimmer
wait $dimmer
unset dimmer

"$PROGRAM" -C shop status > status
diff - status <<'END'
basket           on  required
recommendations  on  pinned
bundles          on  pinned
reviews          on  optional
stock-badges     on  pinned
gift-wrap        on  optional
END

# A line that can't be written waits, and reaches the journal with the next change.
rm shop/state/journal.log
mkdir shop/state/journal.log
if "$PROGRAM" -C shop unpin bundles; then exit 1; fi
rmdir shop/state/journal.log
ln -s ../elsewhere.log shop/state/journal.log
if "$PROGRAM" -C shop unpin recommendations; then exit 1; fi
rm shop/state/journal.log
"$PROGRAM" -C shop unpin stock-badges
cut -d ' ' -f 2- shop/state/journal.log > told
diff - told <<'END'
bundles unpinned: a person's choice
recommendations unpinned: a person's choice
stock-badges unpinned: a person's choice
END
