# Notes

## Open questions
SPEC.md is a short brief. These are the choices that its owner is most likely to want changed.

- **What if a collaborator never answers?** Only whoever holds a copy can confirm its deletion, so
  the withdrawal stays open. The researcher can't vouch for them.
- **Does a withdrawal wait for rebuilds?** No. It waits until every affected recording, dataset and
  copy is deleted or out of the withdrawn use. A rebuild serves the researcher, and may come later.
- **Does sharing or a talk need consent to analysis too?** No, the three uses are independent. So a
  dataset can be made for talks alone, from a volunteer who allows only talks.

## Rules that must always hold
1. My data is used only in ways that I allow today, however many datasets it has passed through.
2. The moment I narrow my consent, the affected downloads stop, and each affected item has an order.
3. My receipt says "complete" only when every affected item is accounted for by whoever holds it.
4. Only I can widen my consent, and doing so brings back nothing that was withdrawn.
5. A collaborator never sees my name, and knows me by a code that nobody else is given.
6. My receipt lists what was published from my data before I withdrew.
7. Nobody sees or changes a study, a consent or a copy that isn't theirs.
