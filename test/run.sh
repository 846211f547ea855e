#!/bin/sh
# Runs the built program, $PROGRAM, on the sample office and on some very large ones.
set -eu
examples=$(dirname "$0")/../examples

# Runs the program, saves what it prints in the files out and err, and checks its exit code.
expect_exit() {
  expected=$1
  shift
  code=0
  "$PROGRAM" "$@" > out 2> err || code=$?
  [ "$code" = "$expected" ] || { echo "$*: expected exit $expected, got $code: $(cat err)"; exit 1; }
}

expect_count() {
  count=$(grep -cF -- "$2" out || true)
  [ "$count" = "$1" ] || { echo "expected $1 lines with '$2', got $count"; exit 1; }
}

expect_exit 1 "$examples/district.txt"
expect_count 1 'Student living at home: can obtain every goal'
expect_count 1 'Flood survivor who lost every paper: TRAPPED in a circle for Passport'
expect_count 1 'Widow with no relatives nearby: BLOCKED by a dead end for Citizenship certificate'
expect_count 3 '(breaks a circle)'
expect_count 1 'line 41, Passport: strictly needs Citizenship certificate'
expect_count 0 'Waive line 41'
expect_exit 0 "$examples/district.txt" --profile 'Student living at home'
expect_exit 2 missing

# A report that's lost mustn't pass for an ordinary verdict.
if [ -w /dev/full ]; then
  code=0
  "$PROGRAM" "$examples/district.txt" > /dev/full 2> err || code=$?
  [ "$code" = 3 ] || { echo "expected exit 3 on a full disk, got $code"; exit 1; }
  grep -q 'the report is incomplete' err
fi

printf 'document नागरिकता\n needs सिफारिस\ndocument सिफारिस\n needs नागरिकता\nprofile सीता\n' > nepali
expect_exit 1 nepali --profile सीता
expect_count 1 'Circle: नागरिकता -> सिफारिस -> नागरिकता'

# A circle of 300 documents can be broken at each of its links.
awk 'BEGIN {
  for (i = 0; i < 300; i++) print "document D" i "\n needs D" (i + 1) % 300
  print "profile P\n wants D0"
}' > circle
expect_exit 1 circle
expect_count 1 'Circle: '
expect_count 300 '(breaks a circle)'

# So can one whose every link is a stand-in.
awk 'BEGIN {
  for (i = 0; i < 300; i++) {
    print "paper Old" i "\ndocument D" i "\n stands in for Old" i "\n needs Old" (i + 1) % 300
  }
  print "profile P\n wants D0"
}' > replaced
expect_exit 1 replaced
expect_count 1 'Circle: '
expect_count 300 '(breaks a circle)'

# Someone who needs no waiver isn't kept waiting by a circle of 3,000 other documents.
awk 'BEGIN {
  for (i = 0; i < 3000; i++) print "document D" i "\n needs D" (i + 1) % 3000
  print "document Goal\nprofile P\n wants Goal"
}' > unrelated
timeout 30 "$PROGRAM" unrelated > out || { echo "unrelated: expected exit 0, got $?"; exit 1; }
expect_count 1 '1. Apply for Goal'

# A chain of 2,000 documents, listed in the opposite order to the one that works.
awk 'BEGIN {
  for (i = 0; i < 1999; i++) print "document D" i "\n needs D" i + 1
  print "document D1999\nprofile P\n wants D0"
}' > chain
expect_exit 0 chain
expect_count 1 '2000. Apply for D0, with D1'

# 60 entries that all accept the same 59 papers, on which trying each arrangement would never end.
awk 'BEGIN {
  for (i = 0; i < 59; i++) { print "paper P" i; entry = entry (i ? " or P" : "P") i }
  print "document Goal\n needs any 60 of"
  for (i = 0; i < 60; i++) print " - " entry
  print "profile P"
  for (i = 0; i < 59; i++) print " holds P" i
}' > list
expect_exit 1 list
expect_count 1 'Goal: BLOCKED by a dead end'

# Runs --fewest on 40 documents with 100 ways, each of which needs any $1 of $2 documents. Five
# profiles want them all, and have to be answered within ten seconds.
fewest_in_tangle() {
  awk -v count="$1" -v entries="$2" 'BEGIN {
    for (i = 0; i < 40; i++) {
      print "document D" i
      for (way = 0; way < 2 + i % 2; way++) {
        print " way " way "\n  needs any " count " of"
        for (at = 1; at <= entries; at++) print "   - D" (i + at * 3 ^ way) % 40
      }
    }
    for (i = 0; i < 5; i++) print "profile P" i
  }' > tangle
  # The limit is on processor time, which other tests that are running don't add to.
  (ulimit -t 10; expect_exit 1 tangle --fewest)
}

fewest_in_tangle 6 20
expect_count 5 'Fewest waivers: more than 4'

# Any four documents will do, each by any of its ways, which makes 3,547,965 choices.
fewest_in_tangle 4 40
expect_count 5 'And 3547955 more.'

# Those lists name every document, so stand-ins could only change the count by counting twice.
awk '{ print } /^document/ { n++; print " stands in for D" n % 40 ", D" (n + 1) % 40 }' tangle > standing
(ulimit -t 10; expect_exit 1 standing --fewest)
expect_count 5 'And 3547955 more.'

# A circle of 300 documents that the goal doesn't wait for isn't searched.
{ sed '/^profile/,$d' circle; printf 'paper Lost\ndocument Goal\n'; } > beside
printf ' needs Lost\n needs Lost\n needs Lost\n needs Lost\nprofile P\n wants Goal\n' >> beside
(ulimit -t 10; expect_exit 1 beside --fewest)
expect_count 1 'Fewest waivers: 4'

# Prints 40 documents with 100 lists, each of a photo that nobody holds and $1 entries of $2
# documents. If $3 is 1, every document stands in for every other.
photo_office() {
  awk -v entries="$1" -v width="$2" -v has_stand_ins="$3" 'BEGIN {
    print "paper Photo"
    for (i = 0; i < 40; i++) {
      print "document D" i
      for (j = 0; j < 40; j++) if (has_stand_ins && j != i) print " stands in for D" j
      for (way = 0; way < 2 + i % 2; way++) {
        printf " way %d\n  needs any %d of\n   - Photo", way, entries + 1
        for (at = 0; at < entries * width; at++) {
          printf "%s D%d", at % width ? " or" : "\n   -", (i + way + 1 + at) % 40
        }
        print ""
      }
    }
    for (i = 0; i < 5; i++) print "profile P" i
  }'
}

# Each document of the file $1 takes a waiver, and the choice has that of its last line.
expect_a_waiver_each() {
  (ulimit -t 10; expect_exit 1 "$1" --fewest)
  awk '
    /^document/ { n++; name[n] = $2 }
    /^ way/ { way[n] = " (" $2 ")" }
    /^ *needs/ { line[n] = NR; text[n] = $0; sub(/^ */, "", text[n]); list[n] = "" }
    /^ *- / { sub(/^ *- /, ""); list[n] = list[n] (list[n] ? "; " : " [") $0 }
    /^profile/ {
      print (profiles++ ? "\n" : "") "Profile: " $2 "\n  Fewest waivers: more than 4\n  Choice 1:"
      for (i = 1; i <= n; i++) {
        print "    Waive line " line[i] ", " name[i] way[i] ": " text[i] (list[i] ? list[i] "]" : "")
      }
      for (i = 1; i <= n; i++) {
        print "      " i ". Apply for " name[i] way[i] ", with the waiver of line " line[i]
      }
    }' "$1" | cmp - out
}

photo_office 3 3 1 > photo
expect_a_waiver_each photo
photo_office 3 1 1 > narrow
expect_a_waiver_each narrow
photo_office 2 20 0 > wide
expect_a_waiver_each wide

awk 'BEGIN {
  print "paper Photo"
  for (i = 0; i < 200; i++) print "document D" i "\n needs Photo"
  print "profile P"
}' > separate
expect_a_waiver_each separate
