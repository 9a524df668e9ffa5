# Notes

## Rules that must always hold
1. Every original mark belongs to exactly one case or one agreement.
2. Marks that overlap are judged together, and a disagreement about edges is never passed off as one about kind, or the other way round.
3. The transcript's spelling is never changed, and neither are the researchers' files.
4. Agreement figures always come from the two original versions, whatever has been ruled.
5. An earlier ruling is only ever a suggestion. A case stays open until the senior speaker rules on that very case, and a ruling that was overruled never comes back.
6. A ruling is never lost without warning, and correcting a transcript never loses one.
7. A ruling never lands on words that it wasn't made about, even on another occurrence of its phrase. The two exceptions are repeated words, and the first run in which a ruling that an earlier version saved applies (see Known limits).
8. A step in the list of like cases changes only cases that were shown and ticked. No other case, then or later, takes its ruling.
9. Marks that are carried to another case cover the same words, and never change its spelling or overlap a neighbor.
10. One undo takes back a whole step.

## Other rules
**Reading**
- A mark inside another of the same researcher's is refused, with its line and column. So are a transcript that only one researcher has, and a link that leads out of a researcher's folder, each by name.
- Files that don't end in .txt are ignored. The ending may be in capitals.
- A line ends in LF or CR LF, and a CR on its own is kept like any other character. Agreed transcripts use LF, end in a line break, and have no leading byte-order mark.
- Copies that only look alike, as with a no-break space, are refused too. The message has the line, an excerpt of each copy and the two code points. There a line's end is always U+000A, and a copy has `nothing` only after its last line.
- Spaces just inside a mark's braces stay in the transcript, but aren't part of the mark.
- Labels are compared exactly, so capitals and how an accent is stored both count. A label can't have a brace, a bar or a line break.

**Researchers' names**
- A researcher goes by their folder's name. If the two names are the same, they go by the first two that differ, going up both real paths, so amina/2026/work and brian/2026/work are amina and brian. Same-named folders are "first" and "second" if either path runs out first, or if rulings.json has those names, even with no rulings.
- Rulings that were saved under other names, or in the other order, are refused. But the order can't be checked for same-named folders that go by "first" and "second", such as first/work and second/work. There the other order sets every ruling aside, and writes the results with every case open, until the order is right again.

**Cases**
- Marks that only touch don't overlap. A mark that overlaps nothing is a case of its own, listed as "one only".
- The editor moves an edge by words or by letters, and offers any label that either researcher has used. An adjustment that ends up as one researcher's version is recorded as that version. One with no marks means "no expression".
- Undo goes back as far as the start of the run.
- The queue's top row never cuts a number or a name. Beside `N of M ruled` it has the first of these that fits: every tab with its count, every tab with a count on the chosen one only, the chosen tab alone with its count, or no tab. Tabs fit if there are three spaces between them, two before that count, and a column to spare at each end of the row. The count alone needs none to spare, and the row is blank if even that doesn't fit.
- `←` and `→` work at any width. A click chooses any tab or row of the queue that's shown.

**Earlier rulings**
- Two phrases are the same if they differ only in capitals, spacing or how an accent is stored, here and for like cases and carried marks. Every Unicode white-space character is spacing, including a line break, but a zero-width space isn't one.
- A ruling is shown if its whole stretch, or any of its marks, has the same phrase as this case's stretch or one of its marks. Those on the whole stretch come first, and then the newest. Any that were set aside count as older than those in force, and aren't in order of age among themselves.
- Rulings that came out the same way share a row, with their count and one of their places. But rulings in force never share one with those that are set aside, whose row ends `, set aside`.

**Like cases**
- Like cases may be in any transcripts, and have their marks at the same place within them. The words around a case don't count.
- The list is in queue order, and starts with nothing ticked or shown. A row has the phrase amid the words of its own line, and a name that's too long loses its beginning.
- Page Up and Page Down move the rows and the highlight by a screenful. If the list opens, or a step ends, with the highlight off the screen, the list scrolls to put it at the top.
- A case has been shown if its row was on the screen at any key. A key that's typed ahead counts, and acts on, the rows that the keys before it bring up, even if they're never drawn. Rows that Home or End jumps over don't count.
- Only Space can tick a ruled case, and `A` says how many ticks it added. Space and `a` do nothing if there's room for no row, as when the screen is under 24 columns wide.
- `1`, `2`, `b` and `e` leave a ticked case that hasn't been shown open and ticked, and the notice counts it as unseen. If no ticked case has been shown, those keys and `x` say so and change nothing.
- `e` opens the editor on the first case that's shown and ticked, and Escape there returns to the list. Enter carries the marks to the same place among the same words of each such case, in queue order.
- A case is left as it was, and stays ticked, if its words or punctuation differ as far as the marks reach, if an edge beyond the case would go from a word's start or end to the inside of one or part a letter from its accent, or if the marks have no room. Room counts the rulings that the step has made so far, and those that later ticked cases still have.
- `x` counts and changes only the ticked cases that had a ruling. If none had, there's nothing to undo.
- A step's rulings are saved together, and each is then an ordinary ruling, as if made singly in queue order.
- After a step the list stays while any of its cases is open or was left, and highlights the first such. Otherwise the queue goes on to the next open case after the one that the list was opened on.
- Closing the list drops the ticks. Escape and `q` return to the case that it was opened on, and Enter goes to the highlighted one. `u` goes to the first case of the change that it undoes, even one made in the queue, and leaves the list open if there's nothing to undo.

**Saving**
- A saved ruling that no longer fits its case is set aside, and nothing guesses where its words have moved. It's counted in the opening notice, and stays in rulings.json however many runs follow.
- Text after a ruling matters only at an end beyond its case, which can't move into a word, out of one, or between a letter and its accent. So once `noma` is widened to `noma sana`, a correction to `sanaa` sets it aside, but `sana!` doesn't. An apostrophe between letters is in a word.
- An adjusted ruling that fits, but is no longer clear of its neighbors, waits, and applies at the first start with room.
- A ruling that waits is overruled as soon as its case has another, whether just made or restored. Of two that fit one case and have room, the one that was in force more recently overrules the other. An overruled ruling is still kept, counted and suggested. One whose words or marks have changed isn't overruled.
- A missing rulings.json means no rulings yet, and a damaged one is left as it is.
- If a ruling can't be saved, the screen says so, and the next change tries again. If it still can't be saved at the end, the rulings are printed, and the program exits with 1.
- Only one copy of the program can use OUT at a time. While OUT is another folder than the one that it started with, whether by a move or a link, every write fails with `OUT has been replaced since the program started`. An OUT that's just gone is reported as missing, and isn't made again.
- rulings.json is read and saved through a link. If figures.txt, marks.csv or an agreed transcript is one, the program says so as it ends.

**Results**
- A study may have a label `UNDECIDED`, or one with ` OR ` in it. Only marks.csv tells those from the program's own, and has the exact edges of a case where both versions are valid.
- In marks.csv an agreement is marked by "both". Positions count Unicode characters from 0 in the transcript without its markup, and `end` is exclusive. Phrases are written exactly, so import the file into a spreadsheet as text.
- If a researcher is called `both`, `adjudicator` or `adjusted`, marks.csv calls the two "first" and "second", since it uses those words itself.
- The agreement figures are the share of marks that match, with and without their labels. Kappa is for the labels of marks whose edges match. A figure that's undefined, such as kappa when only one label was used, is shown as n/a.

**Known limits**
- If a correction puts in or takes out words that repeat the ones after them, as far as a ruled word and with the same marks, the ruling goes to whichever now comes first.
- A ruling that an earlier version saved may lack `fingerprint` or `ends_inside_word` in rulings.json. The first run in which it applies adds them, and saves it as it starts. Until then, one with no fingerprint is matched by its transcript's name and its marks alone, so a correction can move it to another occurrence of its phrase. One without the other field can come to end inside a word, as in `{adj|noma sana}a`, though not between a letter and its accent.
- An OUT that's replaced at the very instant of a save can be missed.
- The results can be out of date after a kill, or after one of them can't be written, since those that follow it aren't tried.
- An agreed transcript isn't deleted when its originals are. So a renamed transcript leaves its old agreed file, and has its rulings set aside. A new one with its name, opening words and marks takes those rulings.
- Taking back a correction can bring back the older ruling, in place of one that was made on the corrected text.
- Transcripts in subfolders are left out with no message.
- Variant spellings are different phrases, even `ng'ombe` and `ng’ombe`.
- A rulings.json that's a link to a missing file counts as no rulings, and a save makes that file, even in a researcher's folder that's inside OUT.
- The opening notice blames changed files, whatever set a ruling aside.
- A ruling that `u` puts back counts as the newest.
- Escape and the next key are both dropped if they arrive together.
- The editor's arrow is a column too far right after an accent that's stored apart.
- The top rows of the list and the editor can be cut on a very narrow screen.
- A second step straight after another can scroll the list, though the highlight was on the screen.
