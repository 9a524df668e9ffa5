# Two Annotators, One Transcript
Two researchers have marked expressions in the same transcripts. This full-screen terminal program lines their marks up, and takes a senior speaker through the disagreements one key at a time. It keeps disagreements about *edges* apart from those about *kind*, and writes agreed transcripts and agreement figures.

    stet build
    tmp/main example/amina example/brian tmp/results

The arguments are each researcher's folder, and a folder for the rulings and the results. The Sheng in example/ is made up.

    ╭ Case 3: matatu.txt, line 2 ──────────────────────────────────────────────────╮
    │ Different edges and kind: one phrase against 2 parts                    Open │
    │         1  KEVO: Niaje msee, unaenda tao?                                    │
    │         2  SHIKO: Eeh, lakini sina doo. Jana Oti alikula fare yangu.         │
    │ 1 amina                                          └idiom───────────┘          │
    │ 2 brian                                          └verb─┘ └──┘                │

| Key | What it does |
|-|-|
| `1`, `2` | Chooses that researcher's version |
| `b` | Records both as valid |
| `e` | Adjusts the edges, by words or by letters. It can also change a label or remove a mark |
| `u`, `x` | Undoes the last change, or opens a case again |
| `↑` `↓`, `←` `→` | Chooses a case, or lists one kind of disagreement |
| `f`, `?`, `q` | Shows the figures, lists every key, or writes the results and quits |

Earlier rulings on the same phrase, in any transcript, appear beside each case.

## Marking a transcript
Each researcher's folder has a UTF-8 `.txt` file for each transcript, under the same name. A mark is `{label|phrase}`, with any labels that the study likes, and may be a part of a word:

    SHIKO: Sina {money|doo}. Wacha tu{loan|chill}.

If the transcript has braces of its own, write `{{` for `{` and `{}` for `}`. Two copies that differ in anything but their marks are refused, with the line where they differ.

## Correcting a transcript
Make the same correction in both copies, between runs. A saved ruling applies only while its case has the same marks, and the transcript reads as it did from its first character to the end of that case, or of the adjusted marks if they reach further. So a correction sets aside the rulings after it in that transcript, and opens their cases again. They're kept and shown as suggestions, and apply again if the files are put back.

There are two limits:
- Rulings that an earlier version saved, which have no `fingerprint` in rulings.json, record too little for this. Each is matched by its marks alone until the end of the first run in which it applies, so a correction that's made before that run can still move it to another occurrence of its phrase. **After you upgrade, start the program and quit before you correct anything.** An old ruling that's set aside keeps this limit until it applies again.
- If you put in a line that reads and is marked just like the ruled line below it, as far as the ruled word, the ruling goes to the new line. Up to that word, nothing has changed.

## What comes out
| File | What it has |
|-|-|
| rulings.json | Each ruling, saved as it's made. Run the same command again to carry on |
| agreed/ | The agreed transcripts. An open case reads `{UNDECIDED\|doo}`, and one where both are valid reads `{noun OR money\|doo}` |
| figures.txt | Agreement on edges, on kind and on both, Cohen's kappa, and counts by label and by transcript |
| marks.csv | Every mark, with who made it and its case. The rows whose status is `kept` are the agreed expressions |

The last three are replaced each time the program ends, so don't edit them in place.

## What's proved
- Every mark that was read belongs to exactly one case or one agreement. Marks that overlap are in the same one, and none could be split without cutting through a mark.
- A case that both researchers marked is said to be about edges exactly when their edges differ, and about kind exactly when their labels do. If neither differs, it's an agreement.
- Without its markup, a transcript as it was read matches both researchers' files, apart from line endings and a byte-order mark, and the agreed transcript matches it character for character.
- Recording a ruling settles only its own case, and leaves the researchers' marks as they were.
- Each ruling that's read from rulings.json is either given to a case or set aside, and none is dropped.
- A saved ruling is only given to a case with the same transcript name and marks and, if the ruling has a fingerprint, the same fingerprint.

## What's only tested or checked at run time
- Only tested: finding the marks and labels in a file, which marks the agreed transcript and marks.csv get, the figures, finding earlier rulings, that a fingerprint is the SHA-256 of the text as far as the ruling reaches, that a saved ruling which fits its case does come back, saving, and the screen and its keys. The figures are worked out from a value that holds no rulings.
- Checked on every call: that an adjusted mark stays clear of its neighbors, and that the marks in an agreed transcript don't overlap.
- The runtime lets the program write only in the third folder.
