# Reviews

## 2027-01-08, at e45eaf7

One bug, in speed. No wrong verdict, bad order or panic was found.

### What was tried
- 4,000 random offices of 4 to 9 documents, with ways, lists, witnesses, conditions, strict lines,
  stand-ins and `--waive`, against a brute-force model written for this review. They agreed on
  verdicts, exit codes, single waivers, unmet lines, missing papers, the lines on a dead end's
  circles, and the choices and counts of `--fewest`. Every order worked, with no spare application.
- Odd text: Devanagari, look-alikes, a byte-order mark, CR LF, other line separators, no-break spaces,
  direction marks, keywords and `#` in names, huge counts, and bad `--waive` lists.
- A file cut short, doubled, linked and piped, a report as input, and full or closed output.
- Speed: random offices of up to 200 documents, with three goals a profile, took under a second for
  either report. Then dense offices, at the size for which `--fewest` was given a time limit.

### Bug 1: `--fewest` can take a minute on an office that it should answer in ten seconds
This office has 40 documents, 100 `needs` lines and five profiles. Every list has a photo that nobody
holds.

```sh
awk 'BEGIN {
  print "paper Photo"
  for (i = 0; i < 40; i++) {
    print "document D" i
    for (j = 0; j < 40; j++) if (j != i) print " stands in for D" j
    for (way = 0; way < 2 + i % 2; way++) {
      print " way " way "\n  needs any 4 of\n   - Photo"
      for (at = i + way + 1; at < i + way + 10; at += 3)
        print "   - D" at % 40 " or D" (at + 1) % 40 " or D" (at + 2) % 40
    }
  }
  for (i = 0; i < 5; i++) print "profile P" i
}' > office.txt
time tmp/main office.txt --fewest
```

- **Right:** an answer within ten seconds. The ticket for `--fewest` (TICKET.md at 10047ca) says, "With
  40 tangled documents, 100 `needs` lines and five profiles, it should answer within ten seconds."
  README.md gives 3.5 seconds for that size "with every document standing in for every other".
- **Seen:** 66 seconds of processor time on an idle machine, and then `Fewest waivers: more than 4`
  for each profile. The usual report took 0.14 seconds, and `--fewest` without the `stands in for`
  lines took 0.8.
- Milder offices of that size are over the limit too. With one document in each entry instead of
  three, it took 23 seconds. With no stand-ins and 30 documents in each entry, it took 10.6, and with
  no stand-ins and "any 3 of" the photo and two entries of 20 random documents, it took 13.
- These offices are much denser than the sample. No sparse one that was tried was slow.

### For the owner to decide
These follow README.md or NOTES.md, or aren't ruled out by them, but each could mislead with no
warning. All were run.

A blocked applicant can look free:
1. A way or a document with no lines is granted to everyone. So a file that's cut short after
   `way by marriage`, with its profiles further up, says "obtainable" and exits with 0.
2. `document Passport Needs A`, with a capital, declares a long name that needs nothing.
3. `profile Sita is married` is only a label, so she isn't asked for `if married` lines. And
   `witness none` gives her a witness named "none".
4. In `Form # 2` and `Form # 3`, the numbers are comments. If only the first is declared, holding it
   meets `needs Form # 3`.
5. One witness meets two `needs a witness` lines. Likewise, a National ID that stands in for
   Citizenship meets both `needs Citizenship` and `needs National ID` in one application.
6. Look-alike spellings of one witness, `आमा` and `अामा`, meet `needs 2 witnesses`.

A free applicant can look blocked:

7. `document National ID stands in for Citizenship`, on one line, declares a long name and no
   stand-in. If no other line names National ID, the file is accepted, and a Passport that needs
   Citizenship is "BLOCKED by a dead end". That's the false alarm that stand-ins were meant to end.
8. `needs a witness who holds Citizenship or Electricity bill` doesn't take the applicant's own bill.
9. A National ID that stands in for Citizenship and Voter card doesn't meet "any 2 of" those, though
   it meets a line for each, and "a witness who holds" both. This is the open question in NOTES.md.
