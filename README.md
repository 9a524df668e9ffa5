# Two Annotators, One Transcript
Two researchers have marked expressions in the same transcripts. This full-screen terminal program lines their marks up, and takes a senior speaker through the disagreements one key at a time. It keeps disagreements about *edges* apart from those about *kind*, and writes agreed transcripts and agreement figures.

    stet build
    tmp/main example/amina example/brian tmp/results

The arguments are each researcher's folder, and a folder for the rulings and the results. The Sheng in example/ is made up.

    ╭ Case 3: matatu.txt, line 2 ──────────────────────────────────────────────────╮
    │ Different edges and kind: one phrase against 2 parts                    Open │
    │         1  KEVO: Niaje msee, unaenda tao?                                    │
    │         2  SHIKO: Eeh, lakini sina doo. Jana Oti alikula fare yangu.         │
    │ 1 amina                                          └idiom───────────┘          │
    │ 2 brian                                          └verb─┘ └──┘                │

| Key | What it does |
|-|-|
| `1`, `2` | Chooses that researcher's version |
| `b` | Records both as valid |
| `e` | Adjusts the edges, by words or by letters. It can also change a label or remove a mark |
| `s` | Lists the cases that are like this one, to rule on them together |
| `u`, `x` | Undoes the last change, or opens a case again |
| `↑` `↓`, `←` `→` | Chooses a case, or lists one kind of disagreement |
| `v` | Lists every mark of the case, for one that has too many to fit |
| `f`, `?`, `q` | Shows the figures, lists every key, or writes the results and quits |

Earlier rulings on the same phrase, in any transcript, appear beside each case.

## Ruling on like cases together
Two cases, in any transcripts, are alike if each researcher marked the same words within them, with the same labels. Capitals, spacing and how an accent is stored don't count. A case that has others like it shows `2 more like it`, and `s` lists them in queue order, with nothing ticked:

    │ [x] · a.txt:1                   KEVO: Sasa msee, sina doo.                   │
    │ [ ] 2 a.txt:2                         OTI: Msee amefika.                     │
    │ [x] · b.txt:1                  SHIKO: Huyo msee ni mzee.                     │

| Key | What it does in the list |
|-|-|
| `↑` `↓`, Home, End | Moves the highlight. Page Up and Page Down move by a screenful |
| Space | Ticks or unticks the highlighted case, even a ruled one |
| `a` | Ticks every open case whose row is on the screen |
| `A` | Ticks every open case in the whole list, and says how many ticks it added |
| `1`, `2`, `b`, `x` | Rules on every ticked case, or opens them again |
| `e` | Opens the editor on the first ticked case that has been shown. Enter there rules on them all, and Escape returns to the list |
| `u` | Undoes the whole of the last step, and shows its first case in the queue |
| `v`, `?` | Lists every mark of the highlighted case, or these keys |
| Enter | Goes to the highlighted case, and drops the ticks |
| Escape, `q` | Returns to the case that you came from, and drops the ticks |

A step rules only on cases whose rows have been on the screen since you opened the list. So page through a long list, before or after you press `A`. Any that you haven't been shown stay open and ticked, and the notice counts them: `Ruled 13 cases: amina's version. Left 17 unseen.`

Adjusted marks go to the same place among the same words of each ticked case, in its own spelling. A case is left as it was, and stays ticked, if its words differ as far as the marks reach, if an edge beyond the case would go from a word's start or end to the inside of one, or if the marks have no room.

A step's rulings are saved together, and each is then like any other. A case that you didn't tick, or that's added later, doesn't take them.

## Marking a transcript
Each researcher's folder has a UTF-8 `.txt` file for each transcript, under the same name. A mark is `{label|phrase}`, with any labels that the study likes, and may be a part of a word:

    SHIKO: Sina {money|doo}. Wacha tu{loan|chill}.

If the transcript has braces of its own, write `{{` for `{` and `{}` for `}`. Two copies that differ in anything but their marks are refused. The message has the line where they first differ, an excerpt of each, and the two code points, since a difference such as a no-break space can't be seen:

    They part at character 4 of that line, not counting markup: U+0020 against U+00A0

Each researcher goes by their folder's name. Folders with the same name go by the nearest names above them that differ, so amina/2026/work and brian/2026/work are amina and brian. Once there are rulings, the other order is refused.

Same-named folders are "first" and "second" if those are the names that differ, as with first/work and second/work, if one path ends before the names differ, or if their rulings were already saved under those names. **The order can't be checked there.** The other order sets every ruling aside, and writes the results with every case open, until you run it in the right order again.

## Correcting a transcript
Make the same correction in both copies, between runs. A saved ruling applies only while its case has the same marks, and the transcript reads as it did from its first character to the end of that case, or of the adjusted marks if they reach further. So a correction sets aside the rulings after it in that transcript, and opens their cases again. They're kept and shown as suggestions, and apply again if the files are put back. If you've ruled on the case again in the meantime, and both rulings fit, the later one stands.

An adjusted ruling whose words are back may find that a neighbor has taken some of them. It then waits, and applies at the first start with room. But once its case has another ruling, it's only a suggestion for good, even if you undo that ruling or open the case again.

There are two limits:
- Rulings that an earlier version saved, which have no `fingerprint` in rulings.json, record too little for this. Each is matched by its marks alone until the end of the first run in which it applies, so a correction that's made before that run can still move it to another occurrence of its phrase. **After you upgrade, start the program and quit before you correct anything.** An old ruling that's set aside keeps this limit until it applies again.
- If you put in a line that reads and is marked just like the ruled line below it, as far as the ruled word, the ruling goes to the new line. If you take out the upper of two such lines, its ruling goes to the one that's left. Up to that word, nothing has changed. The same goes for words that repeat within a line.

## What comes out
| File | What it has |
|-|-|
| rulings.json | Each ruling, saved as it's made. Run the same command again to carry on |
| agreed/ | The agreed transcripts. An open case reads `{UNDECIDED\|doo}`, and one where both are valid reads `{noun OR money\|doo}` |
| figures.txt | Agreement on edges, on kind and on both, Cohen's kappa, and counts by label and by transcript |
| marks.csv | Every mark, with who made it and its case. The rows whose status is `kept` are the agreed expressions |

The last three are replaced each time the program ends, so don't edit them in place.

The study may have a label `UNDECIDED`, or one with ` OR ` in it. In an agreed transcript those look like an open case or one where both are valid, and only marks.csv tells them from the program's own.

## What's proved
Each proof covers every input, in the calls that finish. None says that a valid file is accepted, so that's only tested.

| Rule | What's proved | Where the proof stops, and tests take over |
|-|-|-|
| Every mark belongs to exactly one case or one agreement | No `.txt` file in either folder is skipped, however its ending is capitalized, unless it's hidden. Reading a file finds each of its marks and no other, with the label and the edges that were typed, less any spaces just inside. Each mark is in one group, and each group is an agreement or exactly one case. | Telling a subfolder from a file, and reading each name from the right researcher's folder |
| Edges and kind are kept apart | Marks that overlap are in the same group, and none could be split without cutting through a mark. A case that both researchers marked is about edges exactly when their edges differ, and about kind exactly when it has more than one label and the two don't have the same labels in the same order. If it's about neither, it's an agreement, of one mark from each. | The words and the tabs that show this |
| The spelling is never changed | A transcript as it was read is both researchers' files without their markup, except that CR LF becomes LF, a leading byte-order mark goes and a missing last line break is added. Without its markup, the agreed transcript is that, character for character. | Saving each agreed transcript under its own name |
| The agreed transcript follows the rulings | It has the marks of each agreement, the marks that each ruling chose, one mark over each case that's open (`UNDECIDED`) or where both are valid, and no others. They never overlap. | The label of a case where both are valid |
| marks.csv says what became of each mark | An agreement gets one row. A case gets one for each researcher's mark and each adjusted mark, with its transcript, edges, phrase, label, author, case and dispute, and the status that the ruling gives it. Whatever the researchers are called, none of those rows is taken for an agreement, or a researcher's mark for an adjusted one. | The `line` column, which researcher the `ruling` column names, and writing every group's rows as CSV |
| The figures come from the original versions | They're worked out from a value that holds no rulings, and that no command changes. The counts of marks, overlaps, matching edges, agreements and cases are right, as are those for each label, pair of labels and kind of dispute. A percentage is rounded to the nearest tenth. | Kappa, and which count goes where in the report. Tests compare its numbers with a slow model |
| An earlier ruling is only a suggestion | Ruling on a case, opening it again or accepting a draft changes only the selected case, a step in the list changes only ticked cases, and undo puts back only the cases of the last change. No other command changes a ruling. Accepting a draft of the selected case gives it the draft's marks. | Which key gives which command, that a draft is always of the selected case, and finding the earlier rulings |
| A step changes only cases that were shown and ticked | A list starts with nothing ticked or shown, and a case comes to count as shown only by being in the screenful. Space changes only the highlighted case's tick, and `a` adds just the open cases of the screenful, which includes the highlight. `A` adds just the open cases of the whole list, takes no tick off and changes no ruling. Nothing else in the list adds a tick, and paging skips no row. `1`, `2`, `b` and `x` change every case that was shown and ticked as asked, and no step changes any other. | Which cases are alike, that the screenful is what's drawn, that every key counts it as shown, the notices' counts, that `A` moves nothing, and the ticks and the highlight after a step |
| Carried marks cover the same words | Each ticked case is left as it was, or gets as many marks as were adjusted, with the same labels and, by the comparison used for earlier rulings, the same phrases. Like any adjusted marks, they have that transcript's own spelling and overlap no neighbor. | That comparison, that the marks are at the same place, and just which cases are left |
| One undo takes back a whole step | A command that changes any rulings records one step, with what each of its cases had. Undo gives them all that back, and takes just that step off the history. | Which case is then shown |
| Adjusted marks are limited only by their own neighbors | They're allowed exactly when they're in order, have the transcript's words, overlap their case, and stay out of that transcript's agreements, other cases and other adjusted marks. | Moving an edge by words or by letters |
| No ruling is lost | Each change asks for a save, and a save that fails isn't counted as made. What's saved has every ruling, in force or set aside. Each one that's read is given to a case or set aside, and no command drops one that's set aside. An unreadable rulings.json is never taken for an empty one. | That the save follows each key, and what's left after a kill, a power cut or a full disk, or with two copies running |
| A ruling never lands on other words | Each ruling in force is saved with the SHA-256 of its transcript, from the first character to the end of its case or of its furthest adjusted mark. It's only given to a case with the same transcript name, marks and fingerprint, or for an old ruling the same name and marks. If there's such a case, it does apply, unless there's no room for its adjusted marks, or another ruling has that case. Whenever that case has another ruling, made or restored, it's marked as overruled, with room or without. Nothing takes that mark off, and a ruling that has it is never given to a case. Ruling on a case, singly or in a step, overrules no other, and a start that overrules one asks for a save. | That an old or overruled ruling is saved again as the program starts, and which of two rulings wins a case. It's assumed that different texts have different hashes, and that a folder lists no name twice |

## What's only tested or checked at run time
- Only tested: the last column above, the screen, what the researchers are called, the messages for files that are refused, and refusing to put the results in a researcher's folder or to write them through a link.
- Checked on every call: that a ruling which is being recorded has room for its adjusted marks. If one hadn't, it would panic, and none of its step would be recorded.
- Also checked on every call: that a carried mark has the same words. A case where it hasn't is left.
- The runtime lets the program write only in the third folder.
