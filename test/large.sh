#!/bin/sh
# Runs the built program, $PROGRAM, on more students and courses than a department has. The default
# sizes suit a build that isn't optimized, and slow/huge.sh raises them.
set -eu

students=${STUDENTS:-20000}
chain_length=${CHAIN_LENGTH:-30}

sample=$(dirname "$0")/../samples/computing.txt
"$PROGRAM" "$sample" -n "$students" > out
grep -A1 '^course ' out | grep -q '^Systems '
grep -q '^offer Systems in fall  *spring only  *0\.5' out

# The cores share the work differently in each run, which mustn't show.
"$PROGRAM" "$sample" -n "$students" | diff out -

# This report came from the version before tuning, which had no batches and no shortcuts.
"$PROGRAM" "$sample" -n 1000000 --top 3 | diff "$(dirname "$0")/million.out" -

# Five chains of courses. Nobody fails, and only the first chain waits for springs, so the best
# change cuts that one in the middle.
awk -v count=$((5 * chain_length)) 'BEGIN {
  print "term fall 255"
  print "term spring 255"
  for (i = 0; i < count; i++) {
    taught = i % 5 ? "fall spring" : "spring"
    print "course C" i, "3 100%", taught, (i < 5 ? "" : "needs C" (i - 5))
  }
}' > chains
"$PROGRAM" chains -n 1000 > out
middle=$((5 * chain_length / 2))
grep -q "^Mean $((2 * chain_length))\.00 semesters" out
grep -A1 '^change ' out | grep -q "^waive C$((middle - 5)) for C$middle  *needed  *$chain_length\.000 "

# Ten courses fit a term, so 260 electives take 26 terms. Z needs any one of them, and takes one more.
awk 'BEGIN {
  print "term year 10"
  for (i = 0; i < 300; i++) {
    print "course E" i, "1 100% year"
    group = group " E" i
    choice = choice (i ? " or" : "") " E" i
  }
  print "group G 260 of" group
  print "course Z 1 100% year needs" choice
}' > electives
"$PROGRAM" electives -n "$students" --try "choose 300 from G" > out
grep -q '^Mean 27\.00 terms' out
grep -q '^choose 300 from G  *260 of 300  *-4\.000 ' out

# Students who bring 250 of them may take Z at once, so they have 11 courses left.
"$PROGRAM" electives -n "$students" $(seq -f '--passed E%g' 50 299) --try "choose 250 from G" > out
grep -q '^Students arrive with 250 credits: E50, E51, .*, E299\.$' out
grep -q '^Mean 2\.00 terms' out
grep -q '^choose 250 from G  *260 of 300  *1\.000 ' out
