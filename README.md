# kagaj

`kagaj` (Nepali for "paper") checks whether an office's procedures can be completed. Staff write
what each document requires, and some kinds of applicant. For each goal, it prints a workable order
of applications, or else the circle or dead end in the way and every single waiver that would help.

    stet build
    tmp/main examples/district.txt
    tmp/main examples/district.txt --profile "Student living at home"
    tmp/main examples/district.txt --waive 21,30
    tmp/main examples/district.txt --fewest

It exits with 0 if every goal can be obtained, 1 if any is blocked, 2 if the file or an option can't
be used, and 3 if the report couldn't be written. A pipe that's closed early, as by `| head`, ends
it with 141.

The work grows much faster than the file, since each blocked goal gets an order for each of its
waivers. Checking every document for 20 profiles took a second with 200 tangled documents, and half
a minute with 500, whose report was 150 MB. In a large office, give each profile a `wants` line.

## An example

```text
paper Electricity bill

document Citizenship
  needs Ward letter

document Ward letter
  needs any 2 of
    - Citizenship
    - Electricity bill
    - a witness

profile Lost every paper
  witness Hari
  wants Citizenship
```

For that file, the report has these lines, and ends with a summary that ranks waivers by how many
profiles each would free.

```text
  Citizenship: TRAPPED in a circle
    Circle: Citizenship -> Ward letter -> Citizenship
      line 4, Citizenship: needs Ward letter
      line 7, Ward letter: needs any 2 of [Citizenship; Electricity bill; a witness] (has only witness Hari)
    Also in the way:
      Electricity bill: not held, and not issued here
    Any one of these waivers makes it obtainable:
      Waive line 4, Citizenship: needs Ward letter (breaks a circle)
        1. Apply for Citizenship, with the waiver of line 4
      Waive line 7, Ward letter: needs any 2 of [Citizenship; Electricity bill; a witness] (breaks a circle)
        1. Apply for Ward letter, with the waiver of line 7
        2. Apply for Citizenship, with Ward letter
```

A goal is **TRAPPED** if only circles are in its way: it could be had if documents were allowed to
vouch for each other. It's **BLOCKED by a dead end** if even that wouldn't be enough, because a
condition, a witness or an outside paper is missing.

## Trying waivers

`--waive 4,10` grants those lines' waivers to every profile. The whole report and the exit code take
them as met, and any waiver that's suggested is a further one. A step says `the waiver of line 4`
wherever that line is asked of the applicant, even if they could meet it. Give the option once, with
the numbers of different `needs` lines that aren't strict.

## The fewest waivers

`--fewest` replaces the report with each profile's choices. A choice is a smallest set of waivers
that gets all of the profile's goals together, and one order that uses them. For the file above:

```text
Profile: Lost every paper
  Fewest waivers: 1
  Choice 1:
    Waive line 4, Citizenship: needs Ward letter
      1. Apply for Citizenship, with the waiver of line 4
  Choice 2:
    Waive line 7, Ward letter: needs any 2 of [Citizenship; Electricity bill; a witness]
      1. Apply for Ward letter, with the waiver of line 7
      2. Apply for Citizenship, with Ward letter
```

- Choices are sorted by their lines. The first ten are printed, and any others are counted.
- `Fewest waivers: 0` means that no goal is blocked.
- `Fewest waivers: more than 4` comes with one choice. None of its waivers is spare, but a smaller
  set may exist.
- `No waivers are enough for: A, B` names the goals that even every allowed waiver wouldn't get.

It works with `--profile` and `--waive`, counts only further waivers, and has the usual exit code.

With 40 documents, 100 `needs` lines and five profiles, it usually takes a second or two. The slowest
of 600 dense random offices of that size took 6 seconds. For 200 documents that each need one missing
photo, it takes a tenth of a second.

These are still slow, when it takes four waivers or more:

- **Many blocked documents behind a profile's goals.** The work can grow faster than their fourth
  power, above all if those that hold up the rest are declared last. Where everything waited for the
  last five, 100 documents took 10 seconds, 150 a minute and 200 three minutes. With those five
  declared first, 200 took a tenth of a second. A short `wants` line helps too.
- **Very long lines,** even in an office of 40 documents. With 70 entries in every list, one took 35
  seconds, since a list of more than 64 is checked a slower way. With 40 outside papers as
  alternatives on every line, one took 11.

## Writing the file

The file is UTF-8 text. A `#` begins a comment at the start of a line, or with a space on each side.
Keywords are in lower case. Names can be in any script, and their case doesn't matter.

Letters that only look alike make different names, such as a Latin and a Cyrillic `A`, or `आ` and
`अ` followed by `ा`. A paper or a witness that's declared under both spellings counts as two. Counts
take only the digits 0 to 9, so `needs २ witnesses` is refused.

Put a name in double quotes if it has a comma, a word like `#2`, or one of the words `and`, `any`,
`not`, `or`, `who`, `witness` and `witnesses`.

So that a rule isn't lost in a name, some more words need quotes, but only where the name is declared:

| The name of | Needs quotes if it has |
|-|-|
| a document or a way | `needs` or `if` |
| a document or a paper | `stands in for` |
| a witness | `is`, `are`, `holds`, `hold` or `wants` |

These count in any case, and whatever punctuation touches them, so `way by marriage (If married)` is
refused, and `document "Special Needs Card"` needs its quotes. They don't count inside a longer
word, such as `Certificate` or `Iswari`. **Other wording, such as `(married only)`, is just part of
a name, and restricts nobody.** A profile's name is only a label, whatever it says.

Declare these, in any order:

| Line | Declares |
|-|-|
| `condition married` | something that may be true of an applicant or a witness |
| `paper Electricity bill` | a paper from elsewhere, which an applicant has or hasn't |
| `document Passport` | a document that can be applied for |
| `profile Widow with no papers` | a kind of applicant |

Under a document, every line has to be met:

| Line | Means |
|-|-|
| `needs A` | The applicant shows A. |
| `needs A or B or 3 witnesses` | One alternative is enough. |
| `needs 2 witnesses who are local and hold A or B` | Each witness is local, and has their own A or B. An `or` after `who` is about the witness, so name the applicant's papers first. |
| `needs any 2 of`, and below it lines such as `- A or B` and `- a witness who is local` | Two entries are filled, each by a different paper or witness. A list can be the last alternative, as in `needs A or any 2 of`. |
| `if married and not local, needs A` | It's only asked of those applicants. Join conditions with `and` or with `or`, but not both. |
| `strictly needs A`, or `if married, strictly needs A` | The same as `needs`, but this line is never waived. A's own lines still may be. |
| `only if adult` | Nobody else may apply. This is never waived. |
| `way by descent` | The lines indented below are one route, and any one route is enough. Lines above the first way apply to all of them. |

A way is refused unless it has a line of its own, though one `only if` is enough. A document with no
lines and no ways is open to all.

Under a profile:

| Line | Means |
|-|-|
| `is adult, married` | These conditions are true, and all others are false. |
| `holds A, B` | The applicant starts with these. |
| `witness Hari who is local and holds A, B` | Hari will come to any application. |
| `wants A, B` | The goals. Without any, it's every document that they lack and may apply for. |

## Stand-ins

Under a `document` or a `paper`, and above any way, one or more lines may say what it stands in for:

```text
document National ID
  stands in for Citizenship, Voter card
  needs Birth record
```

Whoever has National ID then passes for having those wherever a `needs` line names them, even on a
strict line or as what a witness must hold.

- It works one way, and doesn't chain. In its own lines, a document stands in only in a witness's
  hands.
- It's still one paper, so it fills only one entry of a list.
- Goals, "Starts with", "Can obtain" and "Cannot obtain" mean the documents themselves.
- A step, or "has only", names the paper that's really shown. The named paper is tried first, then
  its stand-ins in the order declared, and then the next alternative.
- Lines are quoted as written. Circles, what's in the way, waivers and `--fewest` treat a stand-in
  like any other paper that would help the line.
- A name that isn't declared, the declaration's own name and a name that's given twice are refused.

## What's proved, and what's tested

The proofs hold for every office and profile. They start after the file and the options are read, and
stop before the report is worded. They take the lines given to `--waive` as met.

These are proved for the usual report. src/rules.stet says what a clerk would accept, and `examine`
and `rank_exceptions` in src/findings.stet have the main claims.

- A profile is checked for the goals that it names, or else for each document that it lacks and may
  apply for.
- A document counts as obtainable just when the applicant starts with it, or some order of
  applications would get it.
- Each order reaches its goal. It meets every line that's asked and not waived, with witnesses or
  with papers that are held by then.
- An applicant never shows a document when applying for it, or earlier. A witness may hold their own.
- No paper or witness counts twice toward a list. One may still meet two separate lines.
- Each suggested waiver, with no further one, makes the order that's given with it workable.
- A goal is only called blocked if no order of applications could obtain it.
- Every single waiver that's allowed, and would make a blocked goal obtainable, is suggested.
- A strict line is never suggested, and no order waives one.
- `--waive` changes only the lines that it's given, and never a strict one.
- A blocked goal is trapped if it could be had were documents allowed to vouch for each other, and
  otherwise has a dead end.
- Each line that's given as in the way belongs to a document that's out of reach. It closes a way to
  the applicant, or can't be met with all that they can obtain.
- All such lines are given for a blocked goal. For any other document, either all are given or none.
- Each document on a circle is out of reach, and has an unmet line that the next would count toward.
- The summary lists a waiver with just those blocked profiles that it lets obtain every one of their
  goals. No waiver that frees a profile is left out, and those that free the most come first.
- The overall verdict, which decides between exit codes 0 and 1, is a pass just when every profile
  checked can obtain every goal. The same goes for `--fewest`.

These are proved for `--fewest`, by `is_right` in src/fewest.stet.

- "Fewest waivers: 3" means that no two would free the profile, and likewise for other numbers. It
  comes with at least one choice, and each has just three waivers. "More than 4" means that no four
  would do.
- Every waiver in a choice is allowed, and none is spare.
- A choice's order meets each line that isn't waived with papers that are held by then, and applies
  for no document twice.
- "No waivers are enough for" names just those goals that no set of waivers would get.

These are proved of stand-ins, in src/stand_ins.stet. They're added to the lines as the file is
read, so all of the above holds with them.

- Where a line names a paper, it takes just that paper and its direct stand-ins, whether it's asked of
  the applicant or of a witness. In its own lines, a document stands in only in a witness's hands.
- Stand-ins change nothing else, and an office that has none isn't changed at all.
- A stand-in never gets the applicant the document that it stands in for. They still have to apply
  for that, and meet each of its lines that's asked and not waived.

These aren't proved, but are checked on every call. The program would stop rather than print a bad
choice, too high a number or a broken circle.

- A choice from `--fewest` gets every goal.
- A list that `--fewest` finds to be unmet as it searches really is. The proof that no fewer waivers
  would do rests on this check.
- A circle's links join up and return to its start.

These are only tested:

- Reading the file, which gives each paper, witness and line its own number, and choosing a profile.
- Refusing a name that has a rule's words, and a way that has no line of its own.
- Reading `stands in for` lines, refusing bad ones, and the order in which stand-ins are tried.
- Reading the list for `--waive`, refusing a bad one, and using a good one for the report.
- Wording and printing the report, including "(breaks a circle)", and returning the exit code.
- That a trapped goal has a circle, that every line on a circle is shown on one, and that the
  explanation covers just those documents that lie behind the goal.
- "(has only ...)", and the outside papers that are missing.
- That an order has no spare application, and takes the first way and alternative that work.
- That the choices printed are the first ten, all different and in order, and the count of the rest.
- That the program always finishes with an answer, and how fast it is.

The main tests read every line of both reports back, with the summary and the exit code, and compare
it with a brute-force model. Their random offices have five documents and up to four profiles, with
and without stand-ins, and test/run.sh runs a few very large ones. test/fewest.sh times `--fewest` on
random large ones.
