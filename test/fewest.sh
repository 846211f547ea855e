#!/bin/sh
# Draws offices of the sizes that README.md gives for --fewest, each of which $PROGRAM has to answer
# within ten seconds of processor time. To draw more, give their number as an argument.
set -eu

# Each awk has its own rand(), so this is used instead.
draw='
  function below(n) { seed = (seed * 16807 + 1) % 2147483647; return int(seed / 7) % n }
  function pick(choices,   all) { return all[1 + below(split(choices, all))] }
  BEGIN { for (i = 0; i < 9; i++) below(1) }'

# 40 documents with 100 lists, and five profiles. The lists may have witnesses, stand-ins, and a
# photo that can't be had, or only with a waiver.
dense() {
  awk -v seed="$1" "$draw"'
  function documents(count, joiner,   text) {
    for (text = "D" below(40); --count > 0;) text = text joiner "D" below(40)
    return text
  }
  BEGIN {
    witnesses = pick("0 0 2 5"); least = pick("3 4 4 5"); width = pick("1 3 8 20")
    spare = pick("0 1 3 10 30"); with_photo = pick("0 2 6 9 10"); stand_ins = pick("0 0 2 10 39")
    print below(2) ? "paper Photo" : "paper Lost\ndocument Photo\n needs Lost"
    for (i = 0; i < 40; i++) {
      print "document D" i
      for (j = 1; j <= stand_ins; j++) print " stands in for D" (i + j) % 40
      for (way = 0; way < 2 + i % 2; way++) {
        count = least + pick("0 0 1 2"); has_photo = below(10) < with_photo
        print " way " way "\n  needs any " count + witnesses " of"
        for (at = count + below(spare + 1); at > 0; at--) {
          print "   - " (has_photo && at >= count ? "Photo" : documents(1 + below(width), " or "))
        }
        for (at = 0; at < witnesses; at++) print "   - a witness"
      }
    }
    goals = pick("0 0 4 8")
    for (i = 0; i < 5; i++) {
      print "profile P" i
      for (at = 0; at < witnesses; at++) print " witness W" at
      if (goals) print " wants " documents(goals, ", ")
    }
  }'
}

# 200 documents that are all goals, in small groups. Each group is a circle, or lacks a photo.
grouped() {
  awk -v seed="$1" "$draw"'
  BEGIN {
    print "paper Photo"
    largest = pick("1 2 4")
    for (first = 0; first < 200; first += size) {
      size = 1 + below(largest)
      for (at = 0; at < size; at++) {
        print "document D" first + at
        print " needs " (at == 0 && below(2) ? "Photo" : "D" first + (at + 1) % size)
      }
    }
    print "profile P"
  }'
}

for seed in $(seq "${1:-16}"); do
  for kind in dense grouped; do
    $kind "$seed" > office
    code=0
    (ulimit -t 10; "$PROGRAM" office --fewest > out) || code=$?
    [ "$code" = 1 ] || { echo "$kind $seed: expected exit 1, got $code"; exit 1; }
    [ "$(grep -c '^  Fewest waivers: ' out)" = "$(grep -c '^profile' office)" ]
  done
done
