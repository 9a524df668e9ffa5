# Two Annotators, One Transcript
Two researchers have marked slang expressions in the same transcripts. This full-screen terminal program lines their marks up, and takes a senior speaker through each disagreement, which it calls a *case*. It keeps disagreements about an expression's *edges* apart from those about its *kind*, and writes agreed transcripts and agreement figures.

## Marking a transcript
Each researcher has a folder with their own copy of every transcript, as a UTF-8 `.txt` file of the same name. A mark is written `{label|phrase}`. It can have any label that the study likes, and may cover a part of a word:

    SHIKO: Sina {money|doo}. Wacha tu{loan|chill}.

If the transcript has braces of its own, write `{{` for `{` and `{}` for `}`. If two copies differ in anything but their marks, the program refuses them and says where.

## A first run
The arguments are the two researchers' folders, and a folder for the rulings and the results, which messages call OUT. The Sheng in example/ is made up.

    stet build
    tmp/main example/amina example/brian tmp/results

It opens with `0 of 15 ruled`. The first case is `msee`, which Amina calls an `address` and Brian a `noun`.

1. Press `s` to list the cases like it, `a` to tick them, and `1` to choose Amina's version. It shows `Ruled 2 cases: amina's version.`
2. Press `2` to choose Brian's version of the next case, `doo`.
3. The third case sets one long phrase against two short ones. Press `b` to record both as valid.

       ╭ Case 3: matatu.txt, line 2 ──────────────────────────────────────────────────╮
       │ Different edges and kind: one phrase against 2 parts                    Open │
       │         1  KEVO: Niaje msee, unaenda tao?                                    │
       │         2  SHIKO: Eeh, lakini sina doo. Jana Oti alikula fare yangu.         │
       │ 1 amina                                          └idiom───────────┘          │
       │ 2 brian                                          └verb─┘ └──┘                │

4. Press `q` to quit. It says `11 cases are still open, and marked UNDECIDED.`

Line 2 of tmp/results/agreed/matatu.txt now reads:

    SHIKO: Eeh, lakini sina {money|doo}. Jana Oti {idiom OR verb (alikula) + loan (fare)|alikula fare yangu}.

Run the same command again to carry on where you stopped.

## Ruling on cases
| Key | What it does |
|-|-|
| `1`, `2` | Chooses that researcher's version |
| `b` | Records both as valid |
| `e` | Opens the editor, to adjust the edges, change a label or remove a mark |
| `s` | Lists the cases that are like this one |
| `u`, `x` | Undoes the last change, or opens a case again |
| `↑` `↓`, `←` `→` | Chooses a case, or lists one kind of disagreement |
| `v` | Lists every mark of the case |
| `f`, `?`, `q` | Shows the figures, lists every key, or writes the results and quits |

Earlier rulings on the same phrase, in any transcript, appear beside each case as suggestions.

Two cases are *alike* if each researcher marked the same words within them, with the same labels. In their list, Space ticks or unticks a case, `a` ticks the open ones on the screen, and `A` ticks all of the open ones. Then `1`, `2`, `b`, `e` or `x` acts on the ticked cases together, which is called a *step*. A step leaves any case whose row hasn't been on the screen, so page through a long list first. Escape closes the list.

## What comes out
- **rulings.json** has each ruling, saved as it's made.
- **agreed/** has the agreed transcripts. An open case reads `{UNDECIDED|doo}`, and one where both are valid reads `{noun OR money|doo}`.
- **figures.txt** has the agreement on edges, on kind and on both, Cohen's kappa, and counts by label and by transcript.
- **marks.csv** has every mark, with who made it and its case. The rows whose status is `kept` are the agreed expressions.

The last three are replaced each time the program ends, so don't edit them in place.

## Correcting a transcript
Make the same correction in both copies, between runs. It sets aside the rulings after it in that transcript, and opens their cases again. Those rulings are kept and shown as suggestions, and apply again if the files are put back.

After you upgrade the program, start it and quit before you correct anything, since earlier versions saved less about each ruling.

[NOTES.md](NOTES.md) has the finer rules and the known limits.

## What's proved, and what's only tested
A proof covers every input, whenever the code finishes. These proofs assume that different texts have different SHA-256 hashes, and that a folder lists no name twice.

Some things are only tested throughout: that a valid file is accepted, what the screen shows, that each key does the right action, which words count as the same and which cases as alike, and where a word or a letter ends. Each rule below is proved, apart from what it names as only tested.

### Marks and results
- **Every mark belongs to exactly one case or one agreement.** No `.txt` file directly in either folder is skipped unless it's hidden, and reading one finds just the marks that were typed. Telling a subfolder from a file, and reading each copy from the right folder, are only tested.
- **Edges and kind are kept apart.** Marks that overlap are judged together, and no case could be split without cutting a mark. A case that both researchers marked is about edges exactly when their edges differ. It's about kind exactly when it has more than one label, unless both have the same labels in the same order.
- **The spelling is never changed.** Without its markup, an agreed transcript is both researchers' text, apart from line endings and a byte-order mark. Saving it under the right name is only tested.
- **An agreed transcript follows the rulings.** It has just the marks that were agreed or chosen, and one over each case that's open or where both are valid. None overlap. The label where both are valid is only tested.
- **marks.csv says what became of each mark.** Each agreement, disputed mark and adjusted mark gets one correct row. The `line` column, which researcher the `ruling` column names, and writing the rows to the file are only tested.
- **The figures come from the original versions.** No ruling affects them, their counts are right, and a percentage is rounded to the nearest tenth. Kappa, and which count goes where in the report, are only tested.

### Ruling
- **An earlier ruling is only a suggestion.** In the queue, making or withdrawing a ruling changes only the selected case. Nothing else changes one during a run, except a step or an undo. Finding the earlier rulings, and that the editor is on the selected case, are only tested.
- **A step changes only cases that were shown and ticked.** `1`, `2`, `b` and `x` apply to all of those. Only Space, `a` and `A` add ticks, just as described above, and paging skips no row. That the rows counted as shown were on the screen, and which ticks are left after a step, are only tested.
- **Adjusted marks that a step carries to another case cover the same words.** They keep their labels and that case's spelling, or else the case is left as it was. That they're the editor's marks, where in the case they go, and which cases are left are only tested.
- **Adjusted marks overlap no neighbor.** They're allowed exactly when they're in order, have the transcript's words, overlap their case, stay out of agreements, other cases and other adjusted marks, and don't end beyond their case between a letter and its accent.
- **One undo takes back the whole of the last change,** and touches no other case. The next undo goes one change further back.

### Saving
- **No ruling is lost.** Each change asks for a save, a save has every ruling, and a failed one isn't counted as made. Each saved ruling is given to a case or set aside, and a damaged or unreadable rulings.json is refused. That the save follows each key, and that the next run starts from it, are only tested, as are a kill, a power cut, a full disk and two copies running.
- **A saved ruling never lands on other words,** apart from the limits in NOTES.md. It goes only to a case with the same transcript name and marks, and the same text from the start to the end of the case, or of its adjusted marks if they reach further. An end beyond the case has to be inside a word, or not, as it was. The ruling applies to such a case unless it has no room, another ruling has the case, or it was overruled. Which of two rulings wins, and bringing an earlier version's rulings up to date, are only tested.
- **An overruled ruling never comes back,** even after an undo. A saved ruling is overruled when it fits a case that has another, and ruling on one case overrules nothing on another. That this is saved at once when it happens at the start is only tested.
- **Before each write, the program checks that OUT is still the folder that it noted at the start.** That this is the folder it locked, and that saving resumes once the folder is back, are only tested.

### The rest
What the researchers are called, the messages for refused files, and refusing to write the results in a researcher's folder or through a link are only tested.

Two rules are checked on every call. A carried mark has to have the same words, or its case is left. A ruling that's being recorded has to have room, or the screen reports an error and none of its step is recorded.

The runtime lets the program write only in OUT.
