#!/bin/sh
# Times --fewest in the built program, $PROGRAM, on offices of the sizes that README.md gives: first
# some hard ones, and then random ones. To draw more of those, give their number as an argument.
set -eu
. "$(dirname "$0")/helpers.sh"

# Runs --fewest on the file $1, in which someone is blocked. It has to answer within ten seconds of
# processor time, which other tests that are running don't add to.
expect_quick_answer() {
  (ulimit -t 10; expect_exit 1 "$1" --fewest)
}

# Each document of the file $1 takes a waiver, and the choice has that of its last line.
expect_a_waiver_each() {
  expect_quick_answer "$1"
  awk '
    /^document/ { n++; name[n] = $2 }
    /^ way/ { way[n] = " (" $2 ")" }
    /^ *needs/ { line[n] = NR; text[n] = $0; sub(/^ */, "", text[n]); list[n] = "" }
    /^ *- / { sub(/^ *- /, ""); list[n] = list[n] (list[n] ? "; " : " [") $0 }
    /^profile/ {
      print (profiles++ ? "\n" : "") "Profile: " $2 "\n  Fewest waivers: more than 4\n  Choice 1:"
      for (i = 1; i <= n; i++) {
        print "    Waive line " line[i] ", " name[i] way[i] ": " text[i] (list[i] ? list[i] "]" : "")
      }
      for (i = 1; i <= n; i++) {
        print "      " i ". Apply for " name[i] way[i] ", with the waiver of line " line[i]
      }
    }' "$1" | cmp - out
}

# Prints 40 documents with 100 ways, each of which needs any $1 of $2 documents, and five profiles
# that want them all.
tangled_office() {
  awk -v count="$1" -v entries="$2" 'BEGIN {
    for (i = 0; i < 40; i++) {
      print "document D" i
      for (way = 0; way < 2 + i % 2; way++) {
        print " way " way "\n  needs any " count " of"
        for (at = 1; at <= entries; at++) print "   - D" (i + at * 3 ^ way) % 40
      }
    }
    for (i = 0; i < 5; i++) print "profile P" i
  }'
}

# Prints 40 documents with 100 lists, each of a photo that nobody holds and $1 entries of $2
# documents. If $3 is 1, every document stands in for every other.
photo_office() {
  awk -v entries="$1" -v width="$2" -v has_stand_ins="$3" 'BEGIN {
    print "paper Photo"
    for (i = 0; i < 40; i++) {
      print "document D" i
      for (j = 0; j < 40; j++) if (has_stand_ins && j != i) print " stands in for D" j
      for (way = 0; way < 2 + i % 2; way++) {
        printf " way %d\n  needs any %d of\n   - Photo", way, entries + 1
        for (at = 0; at < entries * width; at++) {
          printf "%s D%d", at % width ? " or" : "\n   -", (i + way + 1 + at) % 40
        }
        print ""
      }
    }
    for (i = 0; i < 5; i++) print "profile P" i
  }'
}

# Each awk has its own rand(), so this is used instead.
draw='
  function below(n) { seed = (seed * 16807 + 1) % 2147483647; return int(seed / 7) % n }
  function pick(choices,   all) { return all[1 + below(split(choices, all))] }
  BEGIN { for (i = 0; i < 9; i++) below(1) }'

# Draws 40 documents with 100 lists, and five profiles. The lists may have witnesses, stand-ins, and
# a photo that can't be had, or only with a waiver.
dense_office() {
  awk -v seed="$1" "$draw"'
  function documents(count, joiner,   text) {
    for (text = "D" below(40); --count > 0;) text = text joiner "D" below(40)
    return text
  }
  BEGIN {
    witnesses = pick("0 0 2 5"); least = pick("3 4 4 5"); width = pick("1 3 8 20")
    spare = pick("0 1 3 10 30"); with_photo = pick("0 2 6 9 10"); stand_ins = pick("0 0 2 10 39")
    print below(2) ? "paper Photo" : "paper Lost\ndocument Photo\n needs Lost"
    for (i = 0; i < 40; i++) {
      print "document D" i
      for (j = 1; j <= stand_ins; j++) print " stands in for D" (i + j) % 40
      for (way = 0; way < 2 + i % 2; way++) {
        count = least + pick("0 0 1 2"); has_photo = below(10) < with_photo
        print " way " way "\n  needs any " count + witnesses " of"
        for (at = count + below(spare + 1); at > 0; at--) {
          print "   - " (has_photo && at >= count ? "Photo" : documents(1 + below(width), " or "))
        }
        for (at = 0; at < witnesses; at++) print "   - a witness"
      }
    }
    goals = pick("0 0 4 8")
    for (i = 0; i < 5; i++) {
      print "profile P" i
      for (at = 0; at < witnesses; at++) print " witness W" at
      if (goals) print " wants " documents(goals, ", ")
    }
  }'
}

# Draws 200 documents that are all goals, in small groups. Each group is a circle, or lacks a photo.
grouped_office() {
  awk -v seed="$1" "$draw"'
  BEGIN {
    print "paper Photo"
    largest = pick("1 2 4")
    for (first = 0; first < 200; first += size) {
      size = 1 + below(largest)
      for (at = 0; at < size; at++) {
        print "document D" first + at
        print " needs " (at == 0 && below(2) ? "Photo" : "D" first + (at + 1) % size)
      }
    }
    print "profile P"
  }'
}

tangled_office 6 20 > tangle
expect_quick_answer tangle
expect_count 5 'Fewest waivers: more than 4'

# Any four documents will do, each by any of its ways, which makes 3,547,965 choices.
tangled_office 4 40 > tangle
expect_quick_answer tangle
expect_count 5 'And 3547955 more.'

# Those lists name every document, so stand-ins could only change the count by counting twice.
awk '{ print } /^document/ { n++; print " stands in for D" n % 40 ", D" (n + 1) % 40 }' tangle > standing
expect_quick_answer standing
expect_count 5 'And 3547955 more.'

# A circle of 300 documents that the goal doesn't wait for isn't searched.
{ circle_of 300; printf 'paper Lost\ndocument Goal\n'; } > beside
printf ' needs Lost\n needs Lost\n needs Lost\n needs Lost\nprofile P\n wants Goal\n' >> beside
expect_quick_answer beside
expect_count 1 'Fewest waivers: 4'

photo_office 3 3 1 > photo
expect_a_waiver_each photo
photo_office 3 1 1 > narrow
expect_a_waiver_each narrow
photo_office 2 20 0 > wide
expect_a_waiver_each wide

awk 'BEGIN {
  print "paper Photo"
  for (i = 0; i < 200; i++) print "document D" i "\n needs Photo"
  print "profile P"
}' > separate
expect_a_waiver_each separate

for seed in $(seq "${1:-16}"); do
  for kind in dense grouped; do
    "${kind}_office" "$seed" > "$kind-$seed"
    expect_quick_answer "$kind-$seed"
    expect_count "$(grep -c '^profile' "$kind-$seed")" '  Fewest waivers: '
  done
done
