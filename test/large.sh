#!/bin/sh
# Plays large runs through the built program, $PROGRAM, and adds up each snapshot's rows again.
set -eu

# Prints a script: 15 tanks, the first lines, transfers with a snapshot now and then, the last lines.
make_script() {
  awk -v transfers="$1" -v interval="$2" -v first="$3" -v last="$4" 'BEGIN {
    split("mill farm bottler", site)
    for (s = 1; s <= 3; s++) for (t = 0; t < 5; t++) print "tank " site[s] ".t" t, 1000000
    print first
    for (i = 0; i < transfers; i++) {
      from = i % 3
      to = (from + 1 + int(i / 7) % 2) % 3
      print "send " site[from + 1] ".t" i % 5, site[to + 1] ".t" int(i / 11) % 5, 1 + i % 50
      if (i % interval == 0) print "snapshot " site[from + 1]
      print "wait 1"
    }
    print last
    print "wait 1000000"
  }'
}

# Plays standard input, and expects each snapshot that wasn't refused to hold the opening stock.
# No run should take more than a few seconds.
expect_counted() {
  timeout 60 "$PROGRAM" > out || { echo "it exited with $?, where 124 means too slow"; exit 1; }
  awk -v least="$1" '
    function liters() { n = $(NF - 1); gsub(",", "", n); return n + 0 }
    /INCOMPLETE/ { print; failed = 1 }
    /^snapshot/ { sum = 0 }
    /^  total/ { totals++; if (sum != 15000000 || liters() != sum) { print NR, sum; failed = 1 } }
    /^  / { sum += liters() }
    END { exit failed || totals < least }
  ' out
}

echo "a million transfers, with every kind of fault"
make_script 1000000 100 'loss 20%\nrepeats 10%\ndelays 1..5\ncrashes 1% for 1..10' '' |
  expect_counted 9000

echo "a long outage, with a backlog behind it"
make_script 200000 20000 'cut mill farm' 'wait 1000000\nmend mill farm' | expect_counted 10

echo "a part with much oil in transit, resent to a site that's down for a long time"
awk 'BEGIN {
  print "tank mill.press 15000000\ntank farm.north 0"
  for (i = 0; i < 200000; i++) print "send mill.press farm.north 1"
  print "cut mill farm\nsnapshot bottler\nwait 3\ncrash bottler\nmend mill farm"
  print "wait 1000000\nrestart bottler\nwait 100"
}' | expect_counted 1

# Prints a script in which the bottler is down, and the farm counts while it's cut off from the mill.
make_outage() {
  awk -v rounds="$1" -v transfers="$2" -v last="$3" 'BEGIN {
    print "tank mill.press 15000000\ntank farm.north 0\ncrash bottler\ncut mill farm"
    for (i = 0; i < rounds; i++) {
      for (j = 0; j < transfers; j++) print "send mill.press farm.north 1"
      print "snapshot farm\nwait 1"
    }
    print "mend mill farm\nwait 10000\n" last
  }'
}

echo "2,000 snapshots that can't finish, each with 200,000 transfers in transit"
make_outage 2000 100 '' | timeout 60 "$PROGRAM" > out
[ "$(grep -c INCOMPLETE out)" = 2000 ]
[ "$(wc -l < out)" -eq 8001 ]

echo "100 such snapshots, each with 5,000, which finish after a restart"
make_outage 100 50 'restart bottler\nwait 1000' | expect_counted 100
[ "$(grep -c '^  in transit' out)" = 500000 ]

echo "100,000 snapshots that all overlap"
awk 'BEGIN {
  print "tank mill.press 15000000"
  for (i = 0; i < 50000; i++) print "snapshot mill\nsnapshot farm"
  print "wait 100000"
}' | expect_counted 100000

echo "100,000 snapshots that are all held up, in a script whose lines end in CR"
awk 'BEGIN {
  ORS = "\r"
  print "# The bottler never comes back."
  print "crash bottler"
  for (i = 0; i < 100000; i++) print "snapshot farm"
  print "wait 100000"
}' | timeout 60 "$PROGRAM" > out
for reason in \
  'mill awaits a marker from bottler (down)' \
  'farm awaits a marker from bottler (down)' \
  'bottler (down) has not recorded'; do
  [ "$(grep -cxF "  $reason" out)" = 100000 ] || { echo "expected in each: $reason"; exit 1; }
done

echo "400,000 planned faults, of which half happen"
awk 'BEGIN {
  print "tank mill.press 900000\ntank farm.north 0"
  for (i = 0; i < 200000; i++) print "repeat transfer mill farm\nlose part mill farm"
  for (i = 0; i < 200000; i++) print "send mill.press farm.north 1"
  print "wait 10000"
}' | timeout 60 "$PROGRAM" > out
seq -f 'line %.0f planned a fault that never happened' 4 2 400002 > expected
echo '== At the end, tick 10000: 0 of 0 snapshots complete' >> expected
cmp out expected

echo "a season of a million entries, with 10,000 snapshots each reconciled with its starter's last"
awk 'BEGIN {
  split("mill farm bottler", site)
  for (s = 1; s <= 3; s++) for (t = 0; t < 5; t++) print "tank " site[s] ".t" t, 10000000
  print "loss 10%\nrepeats 10%\ndelays 1..3"
  for (i = 0; i < 1000000; i++) {
    tank = ".t" int(i / 7) % 5
    if (i % 3 == 0) print "press mill" tank, 1 + i % 50
    if (i % 3 == 1) print "bottle bottler" tank, 1 + i % 40
    if (i % 3 == 2) print "waste " site[1 + int(i / 3) % 3] tank, 1 + i % 4
    if (i % 10 == 0) print "send mill" tank, "farm.t" i % 3, 7 "\nwait 1"
    if (i % 100 < 99) continue
    starter = site[1 + int(i / 100) % 3]
    number = ++started[starter]
    last = number == 1 ? "opening" : starter "-" (number - 1)
    print "snapshot " starter "\nwait 200\nreconcile " last, starter "-" number
  }
}' > season
timeout 60 "$PROGRAM" season > out || { echo "it exited with $?, where 124 means too slow"; exit 1; }

# Each statement has to add up. The last snapshot is the mill's, so its statements, which follow on
# from each other, have to come to all the entries in the script.
awk '
  function liters() { n = $(NF - 1); gsub(",", "", n); return n + 0 }
  FILENAME == "season" { if ($1 ~ /^(press|bottle|waste)$/) unexplained += $3; next }
  /refused|INCOMPLETE/ { print; failed = 1 }
  /^== From/ { statements++; is_mills = $NF ~ /^mill/; getline; sum = liters(); next }
  /^  (pressed|bottled|wasted) / {
    sum += liters()
    if (is_mills) unexplained -= $1 == "pressed" ? liters() : -liters()
  }
  /^  total of/ && sum != liters() { print FNR, sum; failed = 1 }
  END { exit failed || statements != 10000 || unexplained != 0 }
' season out

echo "a million entries that are all counted and then undone, with a statement every 100 undos"
awk 'BEGIN {
  print "tank farm.deep 100000000\ntank farm.busy 1"
  for (i = 0; i < 1000000; i++) print "waste farm.deep", 1 + i % 50
  print "snapshot farm"
  for (i = 1; i <= 10000; i++) {
    for (j = 0; j < 100; j++) print "undo farm.deep"
    print "waste farm.busy 1\ncrash farm\nrestart farm\nundo farm.busy"
    print "snapshot farm\nwait 5\nreconcile farm-" i, "farm-" (i + 1)
  }
  print "undo farm.deep"
}' | timeout 60 "$PROGRAM" > out || { echo "it exited with $?, where 124 means too slow"; exit 1; }
[ "$(grep -c '^  wasted farm.deep (net undone)  *2,550 L$' out)" = 10000 ]
[ "$(grep refused out)" = "line 2070004 is refused: farm.deep has no entry to undo" ]
tail -n 1 out | grep -q '^  total  *100,000,001 L$'
