#!/bin/sh
# Runs the built program on inputs that are far larger than any real piece. Four have 100 parts of
# 100,000 bars each with 1,000 cuts, and two have the most passes that a repeat can have.
set -eu

# Prints 100 parts. Half have 5,000 repeats of ten bars, and the others write those out. With
# "lettered", each repeat begins at a rehearsal letter.
orchestra() {
  awk -v lettered="${1:-}" 'BEGIN {
    for (part = 0; part < 100; part++) {
      print "part P" part
      if (part % 2 == 1 && !lettered) { print "1-100000"; continue }
      for (n = 1; n <= 50000; n += 10) {
        if (lettered) printf "@%d ", n
        if (part % 2 == 0) print "|: " n "-" n + 3 " rest " n + 4 "-" n + 9 " :|"
        else print 2 * n - 1 "-" 2 * n + 18
      }
    }
  }'
}

# Prints a cut for every fifth repeat. $1 is its words in awk, where n is the repeat's first bar.
cuts() { awk "BEGIN { for (n = 1; n <= 50000; n += 50) print \"cut \" $1 }"; }

# These check what the latest run printed.
printed() { grep -qF "$1" out; }
printed_times() { [ "$(grep -c "$2" out)" = "$1" ]; }

# Cuts on the second pass.
{ orchestra; cuts 'n + 2 "-" n + 5 " pass 2"'; } > second-pass.txt
"$PROGRAM" marks second-pass.txt > out
printed 'Every part plays 96000 of its 100000 bars.'
printed_times 100000 ': jump to'
printed_times 50000 '2nd time only: count 4 bars instead of 6'
"$PROGRAM" order second-pass.txt > out
printed_times 100 ': 100000 bars$'

# Cuts on every pass.
{ orchestra; cuts 'n + 2 "-" n + 5 " every pass"'; } > every-pass.txt
"$PROGRAM" marks every-pass.txt > out
printed 'cut 49953 through 49956 every pass (8 bars)'
printed 'Every part plays 92000 of its 100000 bars.'
printed_times 150000 ': jump to'
printed_times 50000 'every time: count 4 bars instead of 6'

# Cuts that each need a jump back, with a CR alone to end each line.
{ orchestra; cuts 'n + 2 "-" n + 9 " pass 1"'; } | tr '\n' '\r' > jumps-back.txt
"$PROGRAM" marks jumps-back.txt > out
printed 'Every part plays 92000 of its 100000 bars.'
printed_times 50000 ': jump back to'
printed_times 50000 ': ignore the repeat and play on to'

# Cuts on the second pass by letters, of which each part has 5,000.
{ orchestra lettered; cuts '"2 after @" n " pass 2 to 4 before @" n + 10 " pass 2"'; } > letters.txt
"$PROGRAM" marks letters.txt > out
printed 'cut 49953 pass 2 to 49957 pass 2 (4 bars)'
printed 'Every part plays 96000 of its 100000 bars.'
printed_times 50000 '\[9 before @[0-9]*\]: jump to bar [0-9]* \[4 before @[0-9]*\]'
printed_times 50000 '\[4 after @[0-9]*\], 2nd time only: count 4 bars instead of 6'
"$PROGRAM" order letters.txt > out
printed_times 100 ': 100000 bars$'

# The most passes, each with a reminder.
printf 'part Score\n|: 1-8 :|x65535 9\ncut 8 pass 1\n' > most-reminders.txt
"$PROGRAM" marks most-reminders.txt > out
printed ' and 65533rd time only: take the repeat.'
printed 'After bar 8, 65534th time only: ignore the repeat and play on to bar 9.'

# The most passes, twice over, with a cut on all of them.
printf 'part Score\n|: 1-8 :|x65535 9 D.C. with repeats\ncut 3-4 every pass\n' > most-passes.txt
"$PROGRAM" marks most-passes.txt > out
printed 'cut 3 through 4 every pass (262140 bars)'
printed 'After bar 2, every time: jump to bar 5.'
