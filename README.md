# kagaj

`kagaj` (Nepali for "paper") checks whether an office's procedures can be completed. Staff write
what each document requires, and some kinds of applicant. For each goal, it prints a workable order
of applications, or else the circle or dead end in the way and every single waiver that would help.

    stet build
    tmp/main examples/district.txt
    tmp/main examples/district.txt --profile "Student living at home"

It exits with 0 if every goal can be obtained, 1 if any is blocked, 2 if the file can't be used, and
3 if the report couldn't be written.

## An example

```text
paper Electricity bill

document Citizenship
  needs Ward letter

document Ward letter
  needs any 2 of
    - Citizenship
    - Electricity bill
    - a witness

profile Lost every paper
  witness Hari
  wants Citizenship
```

For that file, the report has these lines, and ends with a summary that ranks waivers by how many
profiles each would free.

```text
  Citizenship: TRAPPED in a circle
    Circle: Citizenship -> Ward letter -> Citizenship
      line 4, Citizenship: needs Ward letter
      line 7, Ward letter: needs any 2 of [Citizenship; Electricity bill; a witness] (has only witness Hari)
    Also in the way:
      Electricity bill: not held, and not issued here
    Any one of these waivers makes it obtainable:
      Waive line 4, Citizenship: needs Ward letter (breaks a circle)
        1. Apply for Citizenship, with the waiver of line 4
      Waive line 7, Ward letter: needs any 2 of [Citizenship; Electricity bill; a witness] (breaks a circle)
        1. Apply for Ward letter, with the waiver of line 7
        2. Apply for Citizenship, with Ward letter
```

A goal is **TRAPPED** if only circles are in its way: it could be had if documents were allowed to
vouch for each other. It's **BLOCKED by a dead end** if even that wouldn't be enough, because a
condition, a witness or an outside paper is missing.

## Writing the file

The file is UTF-8 text, and `#` begins a comment. Keywords are in lower case. Names can be in any
script, and their case doesn't matter. Put a name in double quotes if it has a comma, or one of the
words `and`, `any`, `not`, `or`, `who`, `witness` and `witnesses`. Declare these, in any order:

| Line | Declares |
|-|-|
| `condition married` | something that may be true of an applicant or a witness |
| `paper Electricity bill` | a paper from elsewhere, which an applicant has or hasn't |
| `document Passport` | a document that can be applied for |
| `profile Widow with no papers` | a kind of applicant |

Under a document, every line has to be met:

| Line | Means |
|-|-|
| `needs A` | The applicant shows A. |
| `needs A or B or 3 witnesses` | One alternative is enough. |
| `needs 2 witnesses who are local and hold A or B` | Each witness is local, and has their own A or B. An `or` after `who` is about the witness, so name the applicant's papers first. |
| `needs any 2 of`, and below it lines such as `- A or B` and `- a witness who is local` | Two entries are filled, each by a different paper or witness. A list can be the last alternative, as in `needs A or any 2 of`. |
| `if married and not local, needs A` | It's only asked of those applicants. Join conditions with `and` or with `or`, but not both. |
| `only if adult` | Nobody else may apply. This is never waived. |
| `way by descent` | The lines indented below are one route, and any one route is enough. Lines above the first way apply to all of them. |

Under a profile:

| Line | Means |
|-|-|
| `is adult, married` | These conditions are true, and all others are false. |
| `holds A, B` | The applicant starts with these. |
| `witness Hari who is local and holds A, B` | Hari will come to any application. |
| `wants A, B` | The goals. Without any, it's every document that they lack and may apply for. |

## What's proved, and what's tested

These are proved of the answers that are worked out, for every office and profile. src/rules.stet
says what a clerk would accept, and `assess` in src/verdicts.stet has the main claims.

- Each order reaches its goal, and meets every requirement with papers that are held by then.
- No document is shown in its own application, or in an earlier one.
- No paper or witness counts twice toward a list.
- Each suggested waiver, with no other, makes the order that's given with it workable.
- A goal is only called blocked if no order of applications could obtain it.
- Every single waiver that would make a blocked goal obtainable is suggested.

The rest is only tested: reading the file, choosing the goals of a profile that names none, passing
the answers on and printing them, the circles and other obstacles, telling a trap from a dead end,
that an order has no spare application, the summary, and that the program always finishes with an
answer. One test reads the printed report back, and compares it with a brute-force model on random
offices.
