# Reviews

## 2027-01-07, at b1eb185
Two bugs were seen in the built program. Unless it says otherwise, each input is Amina's a.txt, Brian has her edges with `noun` for every label, and the command is `main amina brian out` at 80x24.

### Bugs
**1. A no-break space makes another phrase, so earlier rulings and like cases are missed.** Here `~` stands for U+00A0, which word processors put in. Both copies have it, so they're accepted.

    Ali {idiom|kula fare}.
    Ali {idiom|kula~fare}.

- Input: press `1`, which rules on line 1 and goes to line 2.
- Right: the ruling on line 1 appears alongside, with `1 more like it`. SPEC.md promises earlier rulings on the same phrase, and NOTES.md says that two phrases are the same "if they differ only in capitals, spacing or how an accent is stored". The program draws the two lines identically.
- Seen: `None on this phrase.`, and `s` lists one case. A thin space (U+2009) is missed too, though a tab or two spaces match.
- It stops adjusted marks as well. On `Ni {adj|noma} sana.` and `Ni {adj|noma}~sana.`, `s`, `a`, `e`, `→` and Enter should rule on both. It leaves the second as one `that the marks don't fit`.

**2. A saved ruling is lost without warning if the results folder is replaced while the program runs.** It takes a window that's been left open, so it should be rare.

- Input: three lines of `OTI: Sasa {address|msee}.` Press `1`, and leave that copy running. Run `mv out old`, as if to start afresh, and run the same command in another window. There, press End, `2` and `q`, which saves line 3 in out/rulings.json. Then press `b` and `q` in the first window.
- Right: line 3's ruling survives, or one of the copies says that something's wrong. NOTES.md says that a ruling is never lost without warning, and that only one copy can use a results folder at a time.
- Seen: both copies exit with 0 and no warning. out/rulings.json has lines 1 and 2. Line 3's ruling isn't in force or set aside, and the next run has that case open.

### For the owner to decide
README.md or NOTES.md allows each of these. Each was tried, and could hurt a user.
- **An adjusted mark can end up inside another word.** Adjust `{adj|noma} sana` to `noma sana`, and then correct `sana` to `sanaa`. There's no notice, and the agreed transcript has `{adj|noma sana}a`.
- **A ruling can move to a new line.** Rule on `OTI: Sasa {address|msee} wangu.`, and put `OTI: Sasa {address|msee} ni mzee.` above it. The new line has the ruling and the old one is open, with no notice. A ruling with no fingerprint moves even to another speaker's line.
- **Taking back a correction brings back the older ruling.** Rule `1`, correct a word before the case, rule `2`, and take the correction back. The case is Amina's again. The notice counts a ruling set aside, but doesn't say that an older one has returned.
- **One small correction opens every later case in its transcript.** A full stop added to the title set aside 13 of 13 rulings.
- **Keys that are typed ahead rule on rows that were never drawn.** On 100 like cases, `s`, eight Page Downs, `A` and `1` in one burst ruled on all 100. Without the paging, a step leaves the unseen cases, which is the open question in NOTES.md.
- **The results can be out of date, with nothing in them to say so.** After a kill, agreed/ still has a ruling that has since been changed, until the next run ends. After b.txt is renamed to c.txt, agreed/ has both, and c.txt's cases are open.
- **first/work and second/work in the wrong order** replace the results with open cases. The notice blames changed files. The right order brings them back.
- **A study's own `UNDECIDED` label** looks like an open case in an agreed transcript. And marks.csv has a phrase such as `=1+1` as it is, which a spreadsheet may take for a formula.
- **A rulings.json that's a link to a missing file counts as no rulings,** and the save follows the link. With the results in the study's top folder, a link to amina/new.txt made that file in Amina's folder.

### What else was tried, and held
- 800 random studies, with braces, quotes, emoji, split accents, control characters and odd spaces. Each got about 200 random keys, clicks and pastes, with resizes, and then a restart. None panicked. The spelling, the marks in marks.csv and the agreed transcripts, and kappa matched a separate check in Python, and the restart changed no result.
- Odd file names, including one of 255 bytes and one that isn't UTF-8. Folders written with `.` and `..`, links among the inputs and the results, and agreed/ used as a researcher's folder.
- A rulings.json that's cut short or empty, a results folder that's deleted in use, a hangup and SIGTERM.
- 100,000 like cases in one transcript: starting, a step on them all, a ruling and an undo each took under a second. 5,000 transcripts were written in a second.

## 2027-01-07, at f5cb7a5
This second review looked mainly at what the screen shows, in a real terminal. It found three bugs, all small: none loses a ruling or changes the results. The code hasn't changed since the review above, so its two bugs stand. The inputs are written as they are there.

### Bugs
**1. In a large study, two counts in the top row run together and read as one wrong number.** It takes about 1,000 cases of mixed kinds at 80x24, and the ticket's trial study has 6,228.

    Amina: OTI: Sasa {address|msee}, ni {adj|noma sana} na {idiom|kula fare} kwa {place|tao}.
    Brian: OTI: Sasa {noun|msee}, ni {adj|noma} sana na {verb|kula} {loan|fare} kwa tao.

- Input: 1,557 of those lines, which make 6,228 cases. Start the program.
- Right: `one only 1557` and `0 of 6228 ruled` can be told apart. This row is how the senior speaker knows how much is left.
- Seen: the row ends `one only 15570 of 6228 ruled`. Once the `msee` cases are ruled, it has `edges 15…`, and ends `one only 15…1557 of 6228 rul…`. With 250 lines it ends `one only 250250 of 1000 ruled` at that point. With 200 it's right.

**2. An undo makes an old ruling look like the newest.**

- Input: three lines of `OTI: Sasa {address|msee}.` Press `1` and `2`. Beside case 3, `noun (msee)  a.txt:2` is above `address (msee)  a.txt:1`. Now press Home, `x`, `u` and End.
- Right: the same order. The `x` was taken back, so line 2's ruling is still the later one, and NOTES.md says that the newest comes first.
- Seen: `address (msee)  a.txt:1` is on top, as if that were the senior speaker's latest view.

**3. The editor's arrow is one column too far right after an accent that's stored as a character of its own.**

- Input: `OTI: Huyo {address|mũndũ} ni mzee.`, with each `ũ` as `u` and U+0303. Press `e`.
- Right: `└───▲`, with the arrow under the mark's last letter, as it is when `ũ` is one character. The two texts look the same.
- Seen: `└───┘▲`, with the arrow under the space after the word. The mark itself is right.

### For the owner to decide
These are in addition to the list above. Each was tried, and could hurt a user.
- **Renumbering transcripts can give a ruling to another recording.** Rule on `OTI: Sasa {address|msee} wangu.` in 1.txt. Rename that to 2.txt, and add a new 1.txt with `OTI: Sasa {address|msee} ni mzee.` The new transcript has the ruling and the old one is open, with no notice. This is "A ruling can move to a new line" again, but it needs no correction, only the same opening words.
- **Each correction inflates the count of earlier rulings.** Rule on a case, correct the title and rule on it again, and then do both once more. The next like case shows `3× address (msee)  a.txt:2` for that one occurrence, and doesn't say that two of the three are set aside.
- **Transcripts in a subfolder are left out in silence.** With a.txt and 2026/b.txt in both folders, ruling on a.txt ends with `No case is open.`, though b.txt has a dispute.
- **`ng'ombe` and `ng’ombe` are different phrases,** so a ruling on one isn't shown beside the other. They count as variant spellings, but a word processor changes the apostrophe unasked, and `ng'` is common in Swahili.
- **One result that can't be written leaves the later ones out of date.** With figures.txt as a link, the program exits with 1 and names only that file. The agreed transcripts still have the last run's rulings.
- **Escape is dropped, along with the next key, if that follows within 50 ms.** On five like cases, `s`, `a`, Escape, `↓` and `1` then rules on all five, and not on one. A slow connection could bunch keys like that. It didn't happen with keys 150 ms apart, even behind a step on nearly 50,000 cases.

### What else was tried, and held
- 720 screens at five sizes, with long lines, wide letters, split accents, tabs and odd line breaks. The brackets were under the marked words, and the title had the right line.
- 400 random adjustments, each made on one case and then carried to six that differed in capitals, spacing and how accents were stored. All six took the same letters and labels, and kept them after a restart.
- The editor's keys beside a long list of earlier rulings, and scrolling that list. A paste, and other terminals' function and keypad keys, made no ruling.
- A save that fails and later works, a limit on file size, Ctrl-Z with a second copy started meanwhile, and a correction made during a run.
- Windows-1252 and UTF-16 files, piped input and output, a researcher's name that isn't UTF-8, and a kappa just below zero.
- With 15,000 of 20,000 cases ruled, a move, a ruling and an undo each took under 0.1 s.
