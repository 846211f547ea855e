# Reviews

## 2027-01-08, at e45eaf7

One bug, in speed. No wrong verdict, bad order or panic was found.

### What was tried
- 4,000 random offices of 4 to 9 documents, with ways, lists, witnesses, conditions, strict lines,
  stand-ins and `--waive`, against a brute-force model written for this review. They agreed on
  verdicts, exit codes, single waivers, unmet lines, missing papers, the lines on a dead end's
  circles, and the choices and counts of `--fewest`. Every order worked, with no spare application.
- Odd text: Devanagari, look-alikes, a byte-order mark, CR LF, other line separators, no-break spaces,
  direction marks, keywords and `#` in names, huge counts, and bad `--waive` lists.
- A file cut short, doubled, linked and piped, a report as input, and full or closed output.
- Speed: random offices of up to 200 documents, with three goals a profile, took under a second for
  either report. Then dense offices, at the size for which `--fewest` was given a time limit.

### Bug 1: `--fewest` can take a minute on an office that it should answer in ten seconds
This office has 40 documents, 100 `needs` lines and five profiles. Every list has a photo that nobody
holds.

```sh
awk 'BEGIN {
  print "paper Photo"
  for (i = 0; i < 40; i++) {
    print "document D" i
    for (j = 0; j < 40; j++) if (j != i) print " stands in for D" j
    for (way = 0; way < 2 + i % 2; way++) {
      print " way " way "\n  needs any 4 of\n   - Photo"
      for (at = i + way + 1; at < i + way + 10; at += 3)
        print "   - D" at % 40 " or D" (at + 1) % 40 " or D" (at + 2) % 40
    }
  }
  for (i = 0; i < 5; i++) print "profile P" i
}' > office.txt
time tmp/main office.txt --fewest
```

- **Right:** an answer within ten seconds. The ticket for `--fewest` (TICKET.md at 10047ca) says, "With
  40 tangled documents, 100 `needs` lines and five profiles, it should answer within ten seconds."
  README.md gives 3.5 seconds for that size "with every document standing in for every other".
- **Seen:** 66 seconds of processor time on an idle machine, and then `Fewest waivers: more than 4`
  for each profile. The usual report took 0.14 seconds, and `--fewest` without the `stands in for`
  lines took 0.8.
- Milder offices of that size are over the limit too. With one document in each entry instead of
  three, it took 23 seconds. With no stand-ins and 30 documents in each entry, it took 10.6, and with
  no stand-ins and "any 3 of" the photo and two entries of 20 random documents, it took 13.
- These offices are much denser than the sample. No sparse one that was tried was slow.

### For the owner to decide
These follow README.md or NOTES.md, or aren't ruled out by them, but each could mislead with no
warning. All were run.

A blocked applicant can look free:
1. A way or a document with no lines is granted to everyone. So a file that's cut short after
   `way by marriage`, with its profiles further up, says "obtainable" and exits with 0.
2. `document Passport Needs A`, with a capital, declares a long name that needs nothing.
3. `profile Sita is married` is only a label, so she isn't asked for `if married` lines. And
   `witness none` gives her a witness named "none".
4. In `Form # 2` and `Form # 3`, the numbers are comments. If only the first is declared, holding it
   meets `needs Form # 3`.
5. One witness meets two `needs a witness` lines. Likewise, a National ID that stands in for
   Citizenship meets both `needs Citizenship` and `needs National ID` in one application.
6. Look-alike spellings of one witness, `आमा` and `अामा`, meet `needs 2 witnesses`.

A free applicant can look blocked:

7. `document National ID stands in for Citizenship`, on one line, declares a long name and no
   stand-in. If no other line names National ID, the file is accepted, and a Passport that needs
   Citizenship is "BLOCKED by a dead end". That's the false alarm that stand-ins were meant to end.
8. `needs a witness who holds Citizenship or Electricity bill` doesn't take the applicant's own bill.
9. A National ID that stands in for Citizenship and Voter card doesn't meet "any 2 of" those, though
   it meets a line for each, and "a witness who holds" both. This is the open question in NOTES.md.

## 2027-01-08, second review, at 3bf1f66

One new bug, in reading the file. No panic was found, and no wrong answer once a file is read as it
was meant. The code hasn't changed since the review above, so its speed bug is still open.

### What was tried
- 2,000 random offices of 10 to 16 documents, with three profiles each, against a new brute-force
  model of `--fewest`. They agreed on the number of waivers, the first ten choices and "And N more"
  (329 cases), and no "more than 4" choice had a spare waiver (477 cases).
- The same offices, written or run two ways. These all agreed:
  - Stand-ins, and the same file with each `or` written out by hand.
  - That file, and the program from before stand-ins (00cbd3e), byte for byte. The two were also as
    fast as each other on offices of 200 to 3,000 documents.
  - `--waive`, and deleting those lines. A printed choice that's given to `--waive` exits with 0.
  - `--profile`, and that profile's part of the whole report.
- 20,000 damaged copies of the sample, with lines and words dropped, repeated, joined or indented.
  Each was refused with a line's number, or got a report that quoted the lines that it cited.
- Punctuation around keywords, spellings of one name, headings that are commented out, UTF-16, and
  repeated, empty or joined options.
- Time and memory for profiles with no `wants` line, and for lists with many witnesses.

### Bug 1: a rule in brackets is taken as part of a name, and a blocked applicant passes

```text
condition married
paper Spouse's citizenship
paper Father's citizenship
document Citizenship
  way by descent
    needs Father's citizenship
  way by marriage (if married)
    needs Spouse's citizenship
profile Unmarried partner
  holds Spouse's citizenship
```

- **Right:** exit 2, naming line 7. README.md says that the name of a document or a way needs quotes
  if it has `needs` or `if`, which is there so that a rule can't be lost in a name. The file is
  refused that way with `(only if married)`, `( if married)` or no brackets.
- **Seen:** `1. Apply for Citizenship (by marriage (if married)), with Spouse's citizenship`, then
  `Unmarried partner: can obtain every goal`, and exit 0. `--fewest` says `Fewest waivers: 0`.
- Likewise, `document Passport (needs Citizenship)` and `way by post (needs R)` are accepted, and with
  no lines below them are granted to someone who holds nothing. `(strictly needs Citizenship)` is
  refused.
- A witness's name should need quotes for `is` or `holds`, but `witness Hari (holds Citizenship)` is
  accepted and he holds nothing, which shows a false dead end. `witness Hari (is local)` meets
  `needs a witness who is not local`.

### For the owner to decide
These are in addition to the nine above. All were run.

A blocked applicant can look free:
1. `witness राम बहादुर` and `witness रामबहादुर` meet `needs 2 witnesses`. NOTES.md says that names
   which differ only in spacing or in quotes are the same, but that holds only for the amount of space
   between words, and for straight quotes. `Hari` and `“Hari”` are two people as well.
2. Commenting out just a heading gives its lines to the declaration above. With `#profile Rich` and
   its `holds A` below `profile Poor`, Poor starts with A and passes.
3. A profile that has no `wants` line and forgets `is adult` isn't checked for any `only if adult`
   document. If those are all that there are, it "has nothing to apply for", and the exit code is 0.
4. No heading or summary says that `--waive` was given. With `--fewest`, a saved report can say just
   `Fewest waivers: 0` of someone who is blocked without those waivers.

An answer can be slow or unhelpful:

5. `--fewest` takes minutes on large, simple offices when a profile has no `wants` line. README.md
   warns of the growth, but its largest figure is 22 seconds. The office below took 184 seconds to say
   `more than 4`, and its usual report took 0.1. A sparse random one, with 300 documents and five
   profiles, took 76 seconds, or 2 with ten goals each.

   ```sh
   awk 'BEGIN {
     print "paper Photo"
     for (i = 0; i < 200; i++) print "document D" i "\n needs Photo"
     print "profile P"
   }' > office.txt
   ```
6. The choice for `more than 4` can be far from the smallest. Where 30 goals each need one document
   that's declared above them and has five unmet lines, it lists 30 waivers, though those five would do.
7. "(has only ...)" describes the alternative with the most to show, and not the one that's nearest to
   being met. For `needs 5 witnesses or any 2 of [X; G]`, someone with X and two witnesses "has only"
   the witnesses, though they're just one paper short.

For whoever fixes the first review's speed bug: witnesses add to it. At that size, with two stand-ins
a document, "any 2 of" the photo and one entry of three random documents took 2.8 seconds. It took 12
with five witnesses, five `- a witness` entries and "any 7 of".
