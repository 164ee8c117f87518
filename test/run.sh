#!/bin/sh
# Runs the built program, $PROGRAM, with pretend printers that jam, and kills it in the middle of
# five hundred brochures. It runs in an empty folder.
set -eu

examples=$(dirname "$0")/../examples
printq() { "$PROGRAM" -d queue "$@"; }

# wait_for TEST...: waits up to thirty seconds for the test to pass.
wait_for() {
  for _ in $(seq 300); do
    if "$@"; then return; fi
    sleep 0.1
  done
  echo "still not true: $*"
  exit 1
}

start_worker() {
  : > log
  "$PROGRAM" -d queue serve --config "$examples/site.json" 2> log &
  worker=$!
  wait_for grep -q ready log
}

worker='' desk='' hall=''
trap 'kill $worker $desk $hall 2> /dev/null || true' EXIT
umask 022
start_worker

# There's no sign-in, so nobody else may open the folder.
ls -ld queue | grep -q '^drwx------'

printq credit ann 2000
printq credit bo 10

# No printer could be sent this name, which is in Latin-1, so it isn't queued under another.
code=0
printq print bo "$(printf 'caf\351.pdf')" --document-pages 1 --paper a4 2> refusal || code=$?
test $code -eq 2
grep -q UTF-8 refusal

printq print ann brochure --document-pages 3 --paper a4 --two-sided --copies 500

python3 "$examples/printer.py" queue desk 7 > desk.out &
desk=$!
python3 "$examples/printer.py" queue hall 11 > hall.out &
hall=$!
wait_for grep -q brochure hall.out

# The boarding pass is done while the brochures still have copies to go.
printq print bo pass --document-pages 1 --paper a4 --color
printq wait bo 2 | grep -q 'hall, tray right: 1 sheet$'
printq status ann | grep -q ': printing,'

kill -KILL $worker
wait $worker || true
start_worker

printq wait ann 1 > receipt
grep -q 'done, 500 of 500 copies' receipt
printq status ann | grep -q '^ann: 500 available, 0 reserved, 1500 spent$'

for printer in desk hall; do
  grep -q "$printer, tray .*: $(grep -c brochure $printer.out) sheets" receipt

  # Each brochure's first sheet is followed at once by its second.
  awk '
    open { if ($0 != "brochure copy " open " pages 3/-") exit 1; open = ""; next }
    /^brochure/ { if ($5 != "1/2") exit 1; open = $3 }
    END { if (open) exit 1 }
  ' $printer.out
done

test "$(cat desk.out hall.out | wc -l)" -eq 1001
test "$(sort -u desk.out hall.out | wc -l)" -eq 1001

# The example adapter shows a layout's places.
printq print bo menu --document-pages 3 --paper a4 --layout booklet
printq wait bo 3 | grep -q '2 charged'
grep -qxF 'menu copy 1 pages [0, 1]/[2, 3] as booklet' desk.out hall.out
