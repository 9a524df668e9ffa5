# Two Annotators, One Transcript
Two researchers have marked expressions in the same transcripts. This full-screen terminal program lines their marks up, and takes a senior speaker through the disagreements one key at a time. It keeps disagreements about *edges* apart from those about *kind*, and writes agreed transcripts and agreement figures.

    stet build
    tmp/main example/amina example/brian tmp/results

The arguments are each researcher's folder, and a folder for the rulings and the results. The Sheng in example/ is made up.

    ╭ Case 3: matatu.txt, line 2 ──────────────────────────────────────────────────╮
    │ Different edges and kind: one phrase against 2 parts                    Open │
    │         1  KEVO: Niaje msee, unaenda tao?                                    │
    │         2  SHIKO: Eeh, lakini sina doo. Jana Oti alikula fare yangu.         │
    │ 1 amina                                          └idiom───────────┘          │
    │ 2 brian                                          └verb─┘ └──┘                │

| Key | What it does |
|-|-|
| `1`, `2` | Chooses that researcher's version |
| `b` | Records both as valid |
| `e` | Adjusts the edges, by words or by letters. It can also change a label or remove a mark |
| `s` | Lists the cases that are like this one, to rule on them together |
| `u`, `x` | Undoes the last change, or opens a case again |
| `↑` `↓`, `←` `→` | Chooses a case, or lists one kind of disagreement |
| `v` | Lists every mark of the case, for one that has too many to fit |
| `f`, `?`, `q` | Shows the figures, lists every key, or writes the results and quits |

Earlier rulings on the same phrase, in any transcript, appear beside each case.

## Ruling on like cases together
Two cases, in any transcripts, are alike if each researcher marked the same words within them, with the same labels. Capitals, spacing and how an accent is stored don't count, and any Unicode white space, such as a no-break space, is spacing. A case that has others like it shows `2 more like it`, and `s` lists them in queue order, with nothing ticked:

    │ [x] · a.txt:1                   KEVO: Sasa msee, sina doo.                   │
    │ [ ] 2 a.txt:2                         OTI: Msee amefika.                     │
    │ [x] · b.txt:1                  SHIKO: Huyo msee ni mzee.                     │

| Key | What it does in the list |
|-|-|
| `↑` `↓`, Home, End | Moves the highlight. Page Up and Page Down move by a screenful |
| Space | Ticks or unticks the highlighted case, even a ruled one |
| `a` | Ticks every open case whose row is on the screen |
| `A` | Ticks every open case in the whole list, and says how many ticks it added |
| `1`, `2`, `b`, `x` | Rules on every ticked case, or opens them again |
| `e` | Opens the editor on the first ticked case that has been shown. Enter there rules on them all, and Escape returns to the list |
| `u` | Undoes the whole of the last step, and shows its first case in the queue |
| `v`, `?` | Lists every mark of the highlighted case, or these keys |
| Enter | Goes to the highlighted case, and drops the ticks |
| Escape, `q` | Returns to the case that you came from, and drops the ticks |

A step rules only on cases whose rows have been on the screen since you opened the list. So page through a long list, before or after you press `A`. Any that you haven't been shown stay open and ticked, and the notice counts them: `Ruled 13 cases: amina's version. Left 17 unseen.`

Adjusted marks go to the same place among the same words of each ticked case, in its own spelling. A case is left as it was, and stays ticked, if its words differ as far as the marks reach, if an edge beyond the case would go from a word's start or end to the inside of one, or if the marks have no room.

A step's rulings are saved together, and each is then like any other. A case that you didn't tick, or that's added later, doesn't take them.

## Marking a transcript
Each researcher's folder has a UTF-8 `.txt` file for each transcript, under the same name. A mark is `{label|phrase}`, with any labels that the study likes, and may be a part of a word:

    SHIKO: Sina {money|doo}. Wacha tu{loan|chill}.

If the transcript has braces of its own, write `{{` for `{` and `{}` for `}`. Two copies that differ in anything but their marks are refused. The message has the line where they first differ, an excerpt of each, and the two code points, since a difference such as a no-break space can't be seen:

    They part at character 4 of that line, not counting markup: U+0020 against U+00A0

Each researcher goes by their folder's name. Folders with the same name go by the nearest names above them that differ, so amina/2026/work and brian/2026/work are amina and brian. Once there are rulings, the other order is refused.

Same-named folders are "first" and "second" if those are the names that differ, as with first/work and second/work, if one path ends before the names differ, or if their rulings were already saved under those names. **The order can't be checked there.** The other order sets every ruling aside, and writes the results with every case open, until you run it in the right order again.

## Correcting a transcript
Make the same correction in both copies, between runs. A saved ruling applies only while its case has the same marks, and the transcript reads as it did from its first character to the end of that case, or of the adjusted marks if they reach further. So a correction sets aside the rulings after it in that transcript, and opens their cases again. They're kept and shown as suggestions, and apply again if the files are put back. If you've ruled on the case again in the meantime, and both rulings fit, the later one stands.

If a ruling's marks end beyond its case, that end also has to be inside a word, or not, just as when you ruled, and can't part a letter from its accent. So once you've widened `noma` to `noma sana`, correcting `sana` to `sanaa` sets the ruling aside, but `sana!` doesn't.

An adjusted ruling whose words are back may find that a neighbor has taken some of them. It then waits, and applies at the first start with room. But once its case has another ruling, it's only a suggestion for good, even if you undo that ruling or open the case again.

There are three limits:
- Rulings that an earlier version saved, which have no `fingerprint` in rulings.json, record too little for this. Each is matched by its marks alone until the end of the first run in which it applies, so a correction that's made before that run can still move it to another occurrence of its phrase. **After you upgrade, start the program and quit before you correct anything.** An old ruling that's set aside keeps this limit until it applies again.
- Earlier versions didn't record whether an end beyond the case was inside a word, which is `ends_inside_word` in rulings.json. A ruling without it takes that from the first run in which it applies, and it's saved as that run starts. So a correction that's made before that run can still give `{adj|noma sana}a`. Here too, start the program once before you correct anything.
- If you put in a line that reads and is marked just like the ruled line below it, as far as the ruled word, the ruling goes to the new line. If you take out the upper of two such lines, its ruling goes to the one that's left. Up to that word, nothing has changed. The same goes for words that repeat within a line.

## What comes out
| File | What it has |
|-|-|
| rulings.json | Each ruling, saved as it's made. Run the same command again to carry on |
| agreed/ | The agreed transcripts. An open case reads `{UNDECIDED\|doo}`, and one where both are valid reads `{noun OR money\|doo}` |
| figures.txt | Agreement on edges, on kind and on both, Cohen's kappa, and counts by label and by transcript |
| marks.csv | Every mark, with who made it and its case. The rows whose status is `kept` are the agreed expressions |

The last three are replaced each time the program ends, so don't edit them in place.

If another folder takes the place of the results folder while the program runs, it writes nothing there. A change shows `Not saved: OUT has been replaced since the program started`, and the next change tries again, so you can put the folder back and carry on. If you quit instead, it prints the rulings if any change is unsaved, and exits with 1. The folder is checked just before each file is written, so a swap at the very instant of a save can be missed.

The study may have a label `UNDECIDED`, or one with ` OR ` in it. In an agreed transcript those look like an open case or one where both are valid, and only marks.csv tells them from the program's own.

## What's proved
Each proof covers every input, whenever the code finishes. These are only tested, for all of the rules below:
- That a valid file is accepted.
- What the screen shows, and that each key does the action that it's meant to.
- Which words count as the same. That decides which cases are alike, which earlier rulings appear, and where adjusted marks can be carried.

A *step* is one key that rules on the ticked cases in a list, or opens them again.

### Marks and results
| Rule | Proved | Only tested |
|-|-|-|
| Every mark belongs to exactly one case or one agreement | No `.txt` file in either folder is skipped, unless it's hidden. Reading a file finds just the marks that were typed, with their labels and edges, less any spaces just inside. Each mark ends up in one case or one agreement. | Telling a subfolder from a file, and reading each copy from the right researcher's folder |
| Edges and kind are kept apart | Marks that overlap are judged together, and no case could be split without cutting a mark. A case that both researchers marked is about edges exactly when their edges differ. It's about kind exactly when it has more than one label, unless both have the same labels in the same order. | |
| The spelling is never changed | Without its markup, an agreed transcript is both researchers' text, character for character. But CR LF becomes LF, a leading byte-order mark goes, and a missing last line break is added. | Saving each agreed transcript under its own name |
| The agreed transcript follows the rulings | It has the marks that were agreed or chosen, one mark over each case that's open or where both are valid, and no others. They never overlap. | The label of a case where both are valid |
| marks.csv says what became of each mark | An agreement gets one row. A case gets one for each researcher's mark and each adjusted mark. Each row has the right transcript, edges, phrase, label, author, status, case and dispute. A researcher's name is never confused with `both`, `adjudicator` or `adjusted`. | The `line` column, which researcher the `ruling` column names, and writing all of the rows to the file |
| The figures come from the original versions | No ruling can affect them. The counts of marks, overlaps, matching edges, agreements and cases are right, and so are those by label and by kind of dispute. A percentage is rounded to the nearest tenth. | Kappa, and which count goes where in the report |

### Ruling
| Rule | Proved | Only tested |
|-|-|-|
| An earlier ruling is only a suggestion | In the queue, making or withdrawing a ruling changes only the selected case. Enter in the editor gives that case the editor's marks. Nothing else changes a ruling during a session, except a step or an undo. | That the editor is always on the selected case, and finding the earlier rulings |
| A step changes only cases that were shown and ticked | A list starts with nothing ticked or shown. Only Space, `a` and `A` add ticks. Space changes just the highlighted case. `a` adds just the open cases of the screenful, and `A` those of the whole list, and neither takes a tick off or changes a ruling. Paging skips no row. `1`, `2`, `b` and `x` change every case that was shown and ticked, and no step changes any other. | That the rows counted as shown are those on the screen. Rows that you page past by typing ahead count, even if they're never drawn. Also the ticks that are left after a step |
| Carried marks cover the same words | When adjusted marks are carried to the ticked cases, each case is left as it was, or gets marks with the same labels on the same words. They keep that transcript's spelling, and overlap no neighbor. | That the marks being carried are the editor's, that they go to the same place in each case, and which cases are left. If the editor ends on a researcher's version, that each case's version has the same words |
| One undo takes back a whole step | Undo gives back what every case had before the last change, whether that was to one case or many. It changes no other case, and the next undo goes one change further back. | |
| Adjusted marks are limited only by their own neighbors | They're allowed exactly when they're in order, have the transcript's words, overlap their case, stay out of agreements, other cases and other adjusted marks, and don't end beyond their case between a letter and its accent. | Where a letter ends, and moving an edge by words or by letters |

### Saving
| Rule | Proved | Only tested |
|-|-|-|
| No ruling is lost | Each change asks for a save, and a save that fails isn't counted as made. What's saved has every ruling, in force or set aside. Each one that's read is given to a case or set aside, and nothing drops one that's set aside. A damaged or unreadable rulings.json is refused, though a missing one means no rulings yet. | That the save follows each key, and that the next run starts from what was saved. Also a kill, a power cut, a full disk and two copies running |
| Nothing is written in a results folder that has been replaced | Before each file is saved, and before agreed/ is made, the program has checked that the folder's name still leads to the folder that it noted at the start. | That the folder it noted is the one that it locked, the message, and that saving starts again once the folder is back |
| A ruling never lands on other words | A saved ruling only goes to a case with the same transcript name and marks, and the same text from the start of the transcript to the end of the case, or of its adjusted marks if they reach further. An end beyond the case is saved with whether it's inside a word. It has to be the same there, and part no letter from its accent. If there's such a case, the ruling applies, unless it has no room, another ruling has the case, or it was overruled. | Where a word or a letter ends, which of two rulings wins a case, and that an old ruling gets its `fingerprint` and `ends_inside_word` as the program starts |
| An overruled ruling never comes back | A saved ruling is overruled when it fits a case that has another ruling. From then on it's never given to a case, even after an undo. Ruling on one case overrules nothing on another. | That one which is overruled as the program starts is saved at once |

The proof about other words doesn't cover the three limits under "Correcting a transcript". These proofs assume that different texts have different SHA-256 hashes, and that a folder lists no name twice.

## What's only tested or checked at run time
- Also only tested: what the researchers are called, the messages for files that are refused, and refusing to put the results in a researcher's folder or to write them through a link. rulings.json is written through one.
- Checked on every call: that a ruling which is being recorded has room for its adjusted marks. If one hadn't, the screen would report an error, and none of its step would be recorded.
- Also checked on every call: that a carried mark has the same words. A case where it hasn't is left.
- The runtime lets the program write only in the third folder.
