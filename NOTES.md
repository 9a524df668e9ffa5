# Notes

## Rules that must always hold
1. Every original mark belongs to exactly one case or one agreement.
2. Marks that overlap are judged together, and a disagreement about edges is never passed off as one about kind, or the other way round.
3. The transcript's spelling is never changed, and neither are the researchers' files.
4. Agreement figures always come from the two original versions, whatever has been ruled.
5. An earlier ruling is only ever a suggestion. A case stays open until the senior speaker rules on that very case, and a ruling that was overruled never comes back.
6. A ruling is never lost without warning, and correcting a transcript never loses one.
7. A ruling never lands on words that it wasn't made about, even on another occurrence of its phrase. The two exceptions are repeated words, and the first run in which a ruling that an earlier version saved applies (see Saving).
8. A step in the list of like cases changes only cases that were shown and ticked. No other case, then or later, takes its ruling.
9. Marks that are carried to another case cover the same words, and never change its spelling or overlap a neighbor.
10. One undo takes back a whole step.

## Other rules
**Reading**
- Each researcher has a folder with their own copy of every transcript, marked as `{label|phrase}`. No other format is read.
- A researcher can't put a mark inside another of their own. That's refused, with its line and column.
- A link that leads out of a researcher's folder is refused.
- A transcript that only one researcher has is refused, and not skipped. Hidden files and files that don't end in .txt are ignored. The ending may be in capitals.
- Line endings, a missing last line break and a byte-order mark aren't spelling. A line ends in LF or CR LF, and a CR on its own is kept like any other character. Agreed transcripts use LF.
- Copies that only look alike, as with a no-break space or an accent that's stored another way, are refused like any others that differ. In that message a line's end is U+000A, even if it's CR LF or a missing last line break, and a copy has `nothing` only after its last line.
- Spaces just inside a mark's braces stay in the transcript, but aren't part of the mark.
- Labels are compared exactly, so `Noun` and `noun` are two kinds, as are labels that store an accent differently. A label can't have a brace, a bar or a line break. It may be `UNDECIDED`, or have ` OR ` in it.
- A researcher goes by their folder's name. If the two names are the same, they go by the first two names that differ, going up both real paths a step at a time. If either path runs out first, they're "first" and "second".
- Same-named folders stay "first" and "second" if rulings.json has those names, even if every ruling in it has been withdrawn.

**Cases**
- Marks that only touch don't overlap. A mark that overlaps nothing is a case of its own, listed as "one only".
- A case whose edges differ is about edges alone if all of its marks have one label, or if both researchers have the same labels in the same order, as in `{tense|ame}{loan|chill}` against `{tense|am}{loan|echill}`. Otherwise it's about kind as well, even if the lists differ only by a label that repeats.
- Adjusted marks must overlap their case, and can't reach into an agreement, another case, or another case's adjusted marks. They can take any label that either researcher has used.
- An adjustment that ends up as one researcher's version is recorded as that version. One with no marks means "no expression".
- Undo goes back as far as the start of the session.
- The queue's top row never cuts a number or a name. Beside `N of M ruled` it has the first of these that fits: every tab with its count, every tab with a count on the chosen one only, the chosen tab alone with its count, or no tab. Tabs fit if there are three spaces between them, two before that count, and a column to spare at each end of the row. The count alone needs none to spare, and the row is blank if even that doesn't fit.
- `←` and `→` work at any width, and a click chooses any tab that's shown.

**Like cases**
- Two cases, in any transcripts, are alike if each researcher marked the same words at the same place within them, with the same labels. Words are compared as for earlier rulings, and labels exactly. The words around a case don't count.
- A row of the list shows the phrase amid the words of its own line. A name that's too long for its column loses its beginning.
- `a` and Space only tick rows that are on the screen, so they do nothing if the terminal has room for none, as when it's under 24 columns wide. A key that's typed ahead acts on the rows that the keys before it bring up, even if those haven't been drawn yet.
- `A` ticks every open case in the list, shown or not. It changes no ruling, and never ticks a case that has one.
- A case has been shown if its row was on the screen at any key since the list was opened, even a key that was typed ahead. Rows that Home or End jumps over don't count, and closing the list forgets what it showed.
- `1`, `2`, `b` and `e` leave a ticked case that hasn't been shown: it stays open and ticked, and the notice counts it as unseen. `e` opens on the first ticked case that has been shown. If none has, those keys and `x` say so and change nothing.
- Page Up and Page Down move the rows and the highlight by a screenful. If the list opens, or a step ends, with the highlight off the screen, the list scrolls to put it at the top.
- Adjusted marks go to each ticked case that has been shown, in queue order. A case is left as it was, and stays ticked, if its words differ as far as the marks reach, if an edge beyond the case that was at a word's start or end would fall inside a word, or if the marks have no room. Punctuation counts among the words, a line break is spacing, and an edge beyond the case can't part a letter from its accent.
- Room is judged as each case's turn comes. So it counts the rulings that the step has made, and those that later ticked cases still have.
- `x` counts and changes only the ticked cases that had a ruling. If none had, there's nothing to undo.
- After a step the list stays while any of its cases is open or was left, and highlights the first such. Otherwise the queue goes on to the next open case after the one that the list was opened on.
- A step's rulings are saved together, and each is then an ordinary ruling, as if made singly in queue order.
- `u` in the list undoes the last change, even one that was made in the queue. It closes the list and drops the ticks, unless there's nothing to undo.

**Earlier rulings**
- Two phrases are the same if they differ only in capitals, spacing or how an accent is stored. Every Unicode white-space character is spacing, here and for like cases and carried marks. A zero-width space isn't one.
- A ruling is shown if its whole stretch, or any of its marks, has the same phrase as this case's stretch or one of its marks. Those on the whole stretch come first, and then the newest. Any that were set aside count as older than those in force, and aren't in order of age among themselves.
- Rulings that came out the same way share a row, with their count and one of their places. But rulings in force never share one with those that are set aside, whose row ends `, set aside`.

**Saving**
- A saved ruling applies only while its case has the same marks, and its transcript, without the marks, reads exactly as it did when the ruling was made. That goes from the first character to the end of the case, or of the ruling's adjusted marks if they reach further. Nothing guesses where words have moved.
- If its marks end beyond its case, that end also has to be inside a word, or not, just as when it was made, and can't part a letter from its accent. Words are as the editor has them, so an apostrophe between letters is in one.
- Otherwise it's set aside: it's counted in the opening notice, stays in rulings.json, is still shown as a suggestion, and applies again if the files are put back, however many sessions later.
- Later text makes no other difference to a ruling. So if a correction puts in or takes out words that repeat the ones after them, as far as a ruled word and with the same marks, the ruling goes to whichever now comes first.
- An adjusted ruling whose words and marks are as they were is also set aside if it's no longer clear of its neighbors. It waits for room, and applies at the first start with room, unless it has been overruled.
- If two saved rulings fit one case and have room, the one that was in force more recently applies, and the other is overruled.
- As soon as a case has a ruling in force, whether just made or restored, any ruling that's waiting for room on that case is overruled. One that's set aside because the words or the case's marks changed isn't.
- An overruled ruling is kept, counted and suggested, and never applies again, even after `x` or `u`. If it's overruled as the program starts, that's saved at once.
- An old ruling, which has no fingerprint in rulings.json, is matched by its transcript's name and its marks alone, whether it was in force or set aside. The first run in which it applies saves it with a fingerprint as it starts, and from then on it's like any other.
- A ruling that ends beyond its case, and was saved without `ends_inside_word`, takes that from the first run in which it applies, which saves it as it starts. Even before then, it's set aside if it would part a letter from its accent.
- Rulings that were saved under other researchers' names, or with those names in the other order, are refused. So is a damaged rulings.json, which is left as it is. The order can't be checked for same-named folders that go by "first" and "second", which include first/work and second/work.
- Only one copy of the program can use a results folder at a time, and the results can't go in a researcher's folder.
- While OUT is another folder than the one that a copy started with, that copy writes nothing there, whether the folder was moved or a link now leads elsewhere. An OUT that's just gone is reported as missing, and isn't made again.
- If a ruling can't be saved, the screen says so, and the next change tries again. If it still can't be saved at the end, the rulings are printed.

**Results**
- Where both versions are valid, the agreed transcript has one mark over the whole case, whose label gives both. marks.csv has their exact edges.
- In marks.csv an agreement is one row, marked by "both". Positions count Unicode characters from 0 in the transcript without its markup, and `end` is exclusive. Phrases are written exactly, so import the file into a spreadsheet as text.
- If a researcher is called `both`, `adjudicator` or `adjusted`, marks.csv calls the two "first" and "second", since it uses those words itself.
- The agreement figures are the share of marks that match, with and without their labels, and Cohen's kappa for the labels of marks whose edges match.
- A figure that's undefined, such as kappa when only one label was used, is shown as n/a.
- A result isn't written through a link. If figures.txt, marks.csv or an agreed transcript is one, the program says so as it ends.

**Known limits**
- The results can be out of date after a kill, or after one of them can't be written, since those that follow it aren't tried.
- An agreed transcript isn't deleted when its originals are. So a renamed transcript leaves its old agreed file, and has its rulings set aside. A new one with its name, opening words and marks takes those rulings.
- Taking back a correction can bring back the older ruling, in place of one that was made on the corrected text.
- Transcripts in subfolders are left out with no message.
- Variant spellings are different phrases, even `ng'ombe` and `ng’ombe`.
- A rulings.json that's a link to a missing file counts as no rulings, and a save makes that file, even in a researcher's folder that's inside OUT.
- The opening notice blames changed files, whatever set a ruling aside.
- A ruling that `u` puts back counts as the newest.
- Escape and the next key are both dropped if they arrive together.
- The editor's arrow is a column too far right after an accent that's stored apart.
- The top rows of the list and the editor can be cut on a very narrow screen.
- A second step straight after another can scroll the list, though the highlight was on the screen.
