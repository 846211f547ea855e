# Notes

## Open questions about the spec
None.

## Rules that must always hold
1. If I follow a printed order, with any waivers that come with it, I have what each application asks for before I make it.
2. A document never helps to establish its own prerequisites.
3. One paper, or one witness, never counts twice toward a list.
4. If the office grants what's suggested, and nothing else but what I gave to `--waive`, I get what I was promised. For a waiver under a goal, that's the goal. For a waiver in the summary, or a choice from `--fewest`, it's all of my goals.
5. I'm never told that a document is out of reach when some order of applications would get it, or that no waivers are enough when some are.
6. No single waiver that is allowed, and would free me, is left out. When I'm told the fewest waivers, no smaller set would free me.
7. A printed circle is real: each document on it is blocked, and waits for the next.
8. A strict line is never waived, in any suggestion or order.
9. A stand-in never gets me the document that it stands in for, unless I apply for that and meet its lines.
10. A rule is never silently taken as part of a declared name, if it has one of the words that README.md lists for that kind of name.
11. A way that I haven't filled in never gets anyone a document.

## Other rules that a user would notice
Papers, witnesses and waivers:
- A waiver never just accepts fewer items of a list.
- A paper is never used up and never expires, and a document that's held is never applied for again.
- Witnesses don't apply for papers. They bring only those that the profile lists.
- One stand-in may pass for several of the papers that a witness has to hold, since those aren't a list.
- A stand-in may fill a list's entry though the named paper is held, if that paper is shown for another entry.
- Two papers may each stand in for the other, and a stand-in is taken in the lines of the document that it stands in for.

The report:
- No application can be left out of a printed order, but another route may be shorter. The first way and alternative that work at the time are taken.
- The waivers on a circle are listed first and say so. The others go around it or clear a dead end.
- Not every circle is printed, only enough short ones to show each line that's on any. For a trapped goal, circles on routes that are hopeless anyway are left out.
- A way that's closed to the applicant is reported by its `only if` line alone.
- "(has only ...)" describes the alternative with the most to show, which may not be the nearest to being met.
- A step doesn't mention a granted line that isn't asked of the applicant, or is on another way.
- A name is printed as it was declared, and a line as it was written, with their quotes.

The file:
- Reading stops at one mistake, and gives its line. A name that isn't declared, a name declared twice, two ways of one document with the same name, and a list with fewer entries than it asks for are mistakes, and so is a file with no profile.
- Names that differ only in case, in the amount of space between words, in straight double quotes or by invisible characters, such as a zero-width joiner, are the same name. `राम बहादुर` and `रामबहादुर` are different names, and so are `Hari` and `“Hari”`. A name has to have something that can be seen.
- In looking for a rule's words in a name, a symbol or `_` counts as punctuation, a digit makes a longer word, and invisible characters are ignored. So `stands-in-for` and `by_post_if_abroad` are refused, and `Form IF2` isn't. Curly quotes don't quote a name.
- After other words, a `#` that begins or ends a word is refused, and one inside a word is part of the name.
- Only commas join the names on a `stands in for` line.
- Wording that could be read two ways is refused: `needs A and B`, `not A or B`, a list on one line, a line after a way that isn't indented under it, and any line indented under one that it isn't part of, such as an entry under an entry, a way under a way, or a declaration under anything. Outside a way, indenting is optional.
- A line is refused if it's indented with tabs where the one above it has spaces, or the other way round.

The options:
- `--profile` may be given only once.
- `--waive` takes only digits and commas, so a space, a sign or a stray comma is refused. `04` is line 4.
