# Notes

## Open questions
- **What do the researchers' files look like?** The spec doesn't say. Each researcher has a folder with their own copy of every transcript, marked as `{label|phrase}`. Files from ELAN or brat would have to be converted.
- **May one researcher put a mark inside another of their own,** such as a loanword inside an idiom? For now that's refused, with its line and column.
- **Which agreement figures does the study report?** For now: the share of marks that match, with and without their labels, and Cohen's kappa for the labels of marks whose edges match.

## Rules that must always hold
1. Every original mark belongs to exactly one case or one agreement.
2. Marks that overlap are judged together, and a disagreement about edges is never passed off as one about kind, or the other way round.
3. The transcript's spelling is never changed, and neither are the researchers' files.
4. Agreement figures always come from the two original versions, whatever has been ruled.
5. An earlier ruling is only ever a suggestion. A case stays open until the senior speaker rules on that very case.
6. A ruling is never lost without warning, and never lands on words that it wasn't made about.
