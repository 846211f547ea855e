#!/bin/sh
# Runs the built program, $PROGRAM, on the sample offices and on some very large ones.
# test/fewest.sh does the same for --fewest.
set -eu
examples=$(dirname "$0")/../examples
readme=$(dirname "$0")/../README.md
. "$(dirname "$0")/helpers.sh"

# README.md shows the whole of the file $1, in a block of its own.
expect_in_readme() {
  block=$(printf '```text\n%s\n```' "$(cat "$1")")
  case $(cat "$readme") in
    *"$block"*) ;;
    *) echo "README.md doesn't show this:"; cat "$1"; exit 1 ;;
  esac
}

expect_in_readme "$examples/ward.txt"
expect_exit 1 "$examples/ward.txt"
expect_in_readme out
expect_exit 1 "$examples/ward.txt" --fewest
expect_in_readme out
expect_exit 0 "$examples/ward.txt" --profile Householder
expect_exit 0 "$examples/ward.txt" --waive 4,7

expect_exit 1 "$examples/district.txt"
expect_count 1 'Student living at home: can obtain every goal'
expect_count 1 'Flood survivor who lost every paper: TRAPPED in a circle for Passport'
expect_count 1 'Widow with no relatives nearby: BLOCKED by a dead end for Citizenship certificate'
expect_count 3 '(breaks a circle)'
expect_count 1 'line 41, Passport: strictly needs Citizenship certificate'
expect_count 0 'Waive line 41'
expect_exit 0 "$examples/district.txt" --profile 'Student living at home'
expect_exit 2 missing

# A report that's lost mustn't pass for an ordinary verdict.
if [ -w /dev/full ]; then
  code=0
  "$PROGRAM" "$examples/district.txt" > /dev/full 2> err || code=$?
  [ "$code" = 3 ] || { echo "expected exit 3 on a full disk, got $code"; exit 1; }
  grep -q 'the report is incomplete' err
fi

printf 'document नागरिकता\n needs सिफारिस\ndocument सिफारिस\n needs नागरिकता\nprofile सीता\n' > nepali
expect_exit 1 nepali --profile सीता
expect_count 1 'Circle: नागरिकता -> सिफारिस -> नागरिकता'

# A circle of 300 documents can be broken at each of its links.
{ circle_of 300; printf 'profile P\n wants D0\n'; } > circle
expect_exit 1 circle
expect_count 1 'Circle: '
expect_count 300 '(breaks a circle)'

# So can one whose every link is a stand-in.
awk 'BEGIN {
  for (i = 0; i < 300; i++) {
    print "paper Old" i "\ndocument D" i "\n stands in for Old" i "\n needs Old" (i + 1) % 300
  }
  print "profile P\n wants D0"
}' > replaced
expect_exit 1 replaced
expect_count 1 'Circle: '
expect_count 300 '(breaks a circle)'

# Someone who needs no waiver isn't kept waiting by a circle of 3,000 other documents.
{ circle_of 3000; printf 'document Goal\nprofile P\n wants Goal\n'; } > unrelated
timeout 30 "$PROGRAM" unrelated > out || { echo "unrelated: expected exit 0, got $?"; exit 1; }
expect_count 1 '1. Apply for Goal'

# A chain of 2,000 documents, listed in the opposite order to the one that works.
awk 'BEGIN {
  for (i = 0; i < 1999; i++) print "document D" i "\n needs D" i + 1
  print "document D1999\nprofile P\n wants D0"
}' > chain
expect_exit 0 chain
expect_count 1 '2000. Apply for D0, with D1'

# 60 entries that all accept the same 59 papers, on which trying each arrangement would never end.
awk 'BEGIN {
  for (i = 0; i < 59; i++) { print "paper P" i; entry = entry (i ? " or P" : "P") i }
  print "document Goal\n needs any 60 of"
  for (i = 0; i < 60; i++) print " - " entry
  print "profile P"
  for (i = 0; i < 59; i++) print " holds P" i
}' > list
expect_exit 1 list
expect_count 1 'Goal: BLOCKED by a dead end'
