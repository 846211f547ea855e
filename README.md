# kagaj

`kagaj` (Nepali for "paper") checks whether an office's procedures can be completed. An office may
want a ward letter before it issues citizenship, and citizenship before it issues a ward letter.
Someone who has lost both can then get neither.

Staff write a text file that says what each document requires, and describes some kinds of
applicant, which are called profiles. For each document that a profile wants, `kagaj` prints a
workable order of applications. If there's none, it prints what's in the way, and every single
waiver that would help. A waiver is an exception that drops one whole `needs` line.

## Running it

The file examples/ward.txt describes a small office, with two profiles:

```text
paper Electricity bill

document Citizenship
  needs Ward letter

document Ward letter
  needs any 2 of
    - Citizenship
    - Electricity bill
    - a witness

profile Lost every paper
  witness Hari
  wants Citizenship

profile Householder
  holds Electricity bill
  witness Hari
  wants Citizenship
```

From the top of this project, build the program and check that file:

```sh
stet build
tmp/main examples/ward.txt
```

It prints this report:

```text
Profile: Lost every paper
  Starts with: nothing
  Can obtain: nothing
  Cannot obtain: Citizenship, Ward letter

  Citizenship: TRAPPED in a circle
    Circle: Citizenship -> Ward letter -> Citizenship
      line 4, Citizenship: needs Ward letter
      line 7, Ward letter: needs any 2 of [Citizenship; Electricity bill; a witness] (has only witness Hari)
    Also in the way:
      Electricity bill: not held, and not issued here
    Any one of these waivers makes it obtainable:
      Waive line 4, Citizenship: needs Ward letter (breaks a circle)
        1. Apply for Citizenship, with the waiver of line 4
      Waive line 7, Ward letter: needs any 2 of [Citizenship; Electricity bill; a witness] (breaks a circle)
        1. Apply for Ward letter, with the waiver of line 7
        2. Apply for Citizenship, with Ward letter

Profile: Householder
  Starts with: Electricity bill
  Can obtain: Citizenship, Ward letter

  Citizenship: obtainable
    1. Apply for Ward letter, with Electricity bill, witness Hari
    2. Apply for Citizenship, with Ward letter

Summary
  Lost every paper: TRAPPED in a circle for Citizenship
  Householder: can obtain every goal

Single waivers that free a whole profile
  line 4, Citizenship: needs Ward letter
    frees: Lost every paper
  line 7, Ward letter: needs any 2 of [Citizenship; Electricity bill; a witness]
    frees: Lost every paper
```

A goal is **TRAPPED** if only circles are in its way: it could be had if documents were allowed to
vouch for each other. It's **BLOCKED by a dead end** if even that wouldn't be enough, because a
condition, a witness or an outside paper is missing. The report ends with the waivers that would get
a blocked profile all of its goals, and those that free the most profiles come first.

The program exits with 0 if every goal can be obtained, and with 1 if any is blocked, as one is
here. It exits with 2 if the file or an option can't be used, and with 3 if the report couldn't be
written. A pipe that's closed early, as by `| head`, ends it with 141.

To check just one profile, add `--profile Householder`. The file examples/district.txt has a larger
office to try.

### Trying waivers

`--waive 4,7` grants those lines' waivers to every profile. The whole report and the exit code take
them as met, and any waiver that's suggested is a further one. A step says `the waiver of line 4`
wherever that line is asked of the applicant, even if they could meet it. Give the option once, with
the numbers of different `needs` lines that aren't strict.

### Finding the fewest waivers

One waiver may not be enough. `--fewest` replaces the report with each profile's choices. A choice
is a smallest set of waivers that gets all of the profile's goals together, and one order that uses
them. For the same file, `tmp/main examples/ward.txt --fewest` prints this:

```text
Profile: Lost every paper
  Fewest waivers: 1
  Choice 1:
    Waive line 4, Citizenship: needs Ward letter
      1. Apply for Citizenship, with the waiver of line 4
  Choice 2:
    Waive line 7, Ward letter: needs any 2 of [Citizenship; Electricity bill; a witness]
      1. Apply for Ward letter, with the waiver of line 7
      2. Apply for Citizenship, with Ward letter

Profile: Householder
  Fewest waivers: 0
```

- Choices are sorted by their lines. The first ten are printed, and any others are counted.
- `Fewest waivers: 0` means that no goal is blocked.
- `Fewest waivers: more than 4` comes with one choice. None of its waivers is spare, but a smaller
  set may exist.
- `No waivers are enough for: A, B` names the goals that even every allowed waiver wouldn't get.

It works with `--profile` and `--waive`, counts only further waivers, and has the usual exit code.

## Writing the file

The file is UTF-8 text. A `#` begins a comment at the start of a line, or with a space on each side.
Keywords are in lower case. Names can be in any script, and their case doesn't matter.

Letters that only look alike make different names, such as a Latin and a Cyrillic `A`, or `आ` and
`अ` followed by `ा`. A paper or a witness that's declared under both spellings counts as two. Counts
take only the digits 0 to 9, so `needs २ witnesses` is refused.

Put a name in double quotes if it has a comma, a word like `#2`, or one of the words `and`, `any`,
`not`, `or`, `who`, `witness` and `witnesses`.

So that a rule isn't lost in a name, some more words need quotes, but only where the name is declared:

| The name of | Needs quotes if it has |
|-|-|
| a document or a way | `needs` or `if` |
| a document or a paper | `stands in for` |
| a witness | `is`, `are`, `holds`, `hold` or `wants` |

These count in any case, and whatever punctuation touches them, so `way by marriage (If married)` is
refused, and `document "Special Needs Card"` needs its quotes. They don't count inside a longer
word, such as `Certificate` or `Iswari`. **Other wording, such as `(married only)`, is just part of
a name, and restricts nobody.** A profile's name is only a label, whatever it says.

Declare these, in any order:

| Line | Declares |
|-|-|
| `condition married` | something that may be true of an applicant or a witness |
| `paper Electricity bill` | a paper from elsewhere, which an applicant has or hasn't |
| `document Passport` | a document that can be applied for |
| `profile Widow with no papers` | a kind of applicant |

Under a document, every line has to be met:

| Line | Means |
|-|-|
| `needs A` | The applicant shows A. |
| `needs A or B or 3 witnesses` | One alternative is enough. |
| `needs 2 witnesses who are local and hold A or B` | Each witness is local, and has their own A or B. An `or` after `who` is about the witness, so name the applicant's papers first. |
| `needs any 2 of`, and below it lines such as `- A or B` and `- a witness who is local` | Two entries are filled, each by a different paper or witness. A list can be the last alternative, as in `needs A or any 2 of`. |
| `if married and not local, needs A` | It's only asked of those applicants. Join conditions with `and` or with `or`, but not both. |
| `strictly needs A`, or `if married, strictly needs A` | The same as `needs`, but this line is never waived. A's own lines still may be. |
| `only if adult` | Nobody else may apply. This is never waived. |
| `way by descent` | The lines indented below are one route, and any one route is enough. Lines above the first way apply to all of them. |

A way is refused unless it has a line of its own, though one `only if` is enough. A document with no
lines and no ways is open to all.

Under a profile:

| Line | Means |
|-|-|
| `is adult, married` | These conditions are true, and all others are false. |
| `holds A, B` | The applicant starts with these. |
| `witness Hari who is local and holds A, B` | Hari will come to any application. |
| `wants A, B` | The goals. Without any, it's every document that they lack and may apply for. |

### Stand-ins

Under a `document` or a `paper`, and above any way, one or more lines may say what it stands in for:

```text
document National ID
  stands in for Citizenship, Voter card
  needs Birth record
```

Whoever has National ID then passes for having those wherever a `needs` line names them, even on a
strict line or as what a witness must hold.

- It works one way, and doesn't chain. In its own lines, a document stands in only in a witness's
  hands.
- It's still one paper, so it fills only one entry of a list.
- Goals, "Starts with", "Can obtain" and "Cannot obtain" mean the documents themselves.
- A step, or "has only", names the paper that's really shown. The named paper is tried first, then
  its stand-ins in the order declared, and then the next alternative.
- Lines are quoted as written. Circles, what's in the way, waivers and `--fewest` treat a stand-in
  like any other paper that would help the line.
- A name that isn't declared, the declaration's own name and a name that's given twice are refused.

## How fast it is

The usual report's work grows much faster than the file, since each blocked goal gets an order for
each of its waivers. Checking every document for 20 profiles took a second with 200 tangled
documents, and half a minute with 500, whose report was 150 MB. In a large office, give each profile
a `wants` line.

With 40 documents, 100 `needs` lines and five profiles, `--fewest` usually takes a second or two.
The slowest of 600 dense random offices of that size took 6 seconds. For 200 documents that each
need one missing photo, it takes about a tenth of a second. It's slow in two kinds of office, when
it takes four waivers or more:

- **Many blocked documents behind a profile's goals.** The work can grow faster than their fourth
  power, above all if those that hold up the rest are declared last. Where everything waited for the
  last five, 100 documents took 10 seconds, 150 a minute and 200 three minutes. With those five
  declared first, 200 took a tenth of a second. A short `wants` line helps too.
- **Very long lines,** even in an office of 40 documents. With 70 entries in every list, one took 35
  seconds, since a list of more than 64 is checked a slower way. With 40 outside papers as
  alternatives on every line, one took 11.

## What's proved, and what's tested

### Proved

The proofs hold for every office and profile. They start after the file and the options are read, and
stop before the report is worded. src/rules.stet says what a clerk would accept, and the claims are
stated in its terms.

**The verdicts are right.** A profile is checked for the goals that it names, or else for each
document that it lacks and may apply for. A document counts as obtainable just when the applicant
starts with it, or some order of applications would get it. The overall verdict, which decides
between exit codes 0 and 1, is a pass just when every profile checked can obtain every goal.

**Every order works,** in either report. It meets each line that's asked and not waived, with
witnesses or with papers that are held by then. An applicant never shows a document when applying
for it, or earlier, though a witness may hold their own. No paper or witness counts twice toward a
list, though one may meet two separate lines. In the usual report, each order reaches its goal.

**The waivers are right.** A blocked goal is given just those single waivers that are allowed and
would make it obtainable. The summary lists each waiver that frees anyone, with just those blocked
profiles that it gets all of their goals, and those that free the most come first. A strict line is
never suggested or waived. `--waive` changes only the lines that it's given, and the other proofs
take those as met.

**The reasons are real.** A blocked goal is called trapped just when it could be had were documents
allowed to vouch for each other. Each line that's given as in the way belongs to a document that's
out of reach, and either closes a way to the applicant or can't be met with all that they can
obtain. All such lines are given for the goal, and for any other document, either all are given or
none. Each document on a circle is out of reach, and has an unmet line that the next would count
toward.

**The fewest waivers are the fewest.** "Fewest waivers: 3" means that no two would free the profile,
and comes with at least one choice, each of just three waivers. The same goes for other numbers, and
"more than 4" means that no four would do. Every waiver in a choice is allowed, none is spare, and
its order applies for no document twice. "No waivers are enough for" names just those goals that no
set of waivers would get.

**Stand-ins do only what they say.** Where a line names a paper, it takes just that paper and its
direct stand-ins, and in its own lines, a document stands in only in a witness's hands. Nothing else
in the office changes, so all of the above holds with stand-ins. A stand-in never gets the applicant
the document that it stands in for: they still have to apply for that, and meet each of its lines
that's asked and not waived.

### Checked on every call

Three things aren't proved, but the program checks them as it runs, and would stop rather than print
a wrong answer:

- A choice from `--fewest` gets every goal.
- A list that `--fewest` finds to be unmet as it searches really is. The proof that no fewer waivers
  would do rests on this check.
- A circle's links join up and return to its start.

### Only tested

- **Reading the input is only tested.** That covers the file and the options, every refusal, and
  giving each paper, witness and line its own number.
- **So is writing the output.** That covers the report's wording, including "(breaks a circle)", and
  returning the exit code.
- **So is the rest of an explanation.** The tests check that a trapped goal has a circle, that every
  line on a circle is shown on one, and that just the documents behind the goal are covered. They
  also check "(has only ...)" and the outside papers that are missing.
- **So is which right answer is printed.** The tests check that an order has no spare application,
  and takes the first way, alternative and stand-in that work. They check that the choices are the
  first ten, all different and in order, and that the rest are counted.
- **So are its speed, and that it always finishes with an answer.**

The main tests read every line of both reports back, and compare it and the exit code with a
brute-force model. Their random offices have five documents and up to four profiles. The scripts in
test/ run the built program on the examples above and on very large offices, and time `--fewest`.
To run all of the proofs and tests, use these commands:

```sh
stet prove --thorough
stet test --thorough --scripts
```
