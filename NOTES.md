# Notes

## Open questions
None.

## Rules that must always hold
1. My data is used only in ways that I allow today, however many datasets it has passed through.
2. The moment I narrow my consent, the affected downloads stop, and each affected item has an order.
3. My receipt says "complete" only when every affected item is accounted for by whoever holds it. A
   run accounts for nothing, and completes no order.
4. Only I can widen my consent, and doing so brings back nothing that was withdrawn.
5. A collaborator never sees my name, and knows me by a code that nobody else is given. They're
   shown no title or column in which my name or my account name is found.
6. My receipt lists what was published from my data before I withdrew.
7. Nobody sees or changes a study, a consent or a copy that isn't theirs.
8. A copy's table has exactly its dataset's rows, and where my rows stand among other people's
   depends only on that collaborator's codes.
9. Where `STUDY_KEY` is set, nobody begins a study without it. It's never shown, logged or saved.
10. A rebuilt table has exactly the remaining people's rows, and none from anyone who has withdrawn
    one of its uses.
11. The service keeps my rows of a dataset only for a use that I haven't withdrawn.
12. After a recall, neither that copy nor a replacement for it can be downloaded, unless the recall
    is undone. Only the study's researcher can undo it, and that changes no other item or order.
13. A copy whose deletion has been confirmed stays deleted.
14. From 128M up, a server keeps room to log in, recall and confirm, for a withdrawal from all of a
    study, and for some hundreds of withdrawals after it, though not for every volunteer's. That
    holds however requests that add data overlap, and kept rows never get a withdrawal refused.
15. Someone's large table, run or withdrawal never gets my small request a 500, in any study. Mine
    may take longer then.

In 10 and 11, and under "Separable datasets", someone has *withdrawn* a use if they took it away
after that dataset was registered, even if they've permitted it again.

## Other rules
**Studies**
- With no `STUDY_KEY`, a new study's `key` is ignored, whatever JSON it is.
- With one, a `POST /studies` that repeats an `idempotency-key` gets 409 `already_done`, and not its
  first reply. Telling a repeat apart would mean saving a hash of the key.

**Consent**
- A researcher can enroll any account, or give it a copy. An enrollment permits nothing at first.
- The three uses are independent, so neither sharing nor a talk needs consent to analysis.
- A withdrawal that the researcher records can only take uses away.
- The volunteer's name and receipts are kept after a full withdrawal, as the record of it. Accounts
  can't be deleted, and passwords can't be reset.
- The service sends no mail. Holders find their orders by asking for them.

**What a withdrawal affects**
- A dataset loses the withdrawn uses for good, and keeps its others. With none left it's to be
  deleted, nothing more can be made from it, and its table is removed. That leaves the store's files
  within an hour, but not their backups. A separable one's rows may be kept, as below.
- A copy is to be deleted if its holder was granted a withdrawn use, or if sharing is withdrawn.
- A withdrawal also waits for an item that an earlier withdrawal or a recall has already suspended.
- If a copy's holder never confirms its deletion, the withdrawal stays open.
- A rebuild is ordered for each lost use that one of the dataset's recordings still allows. A
  withdrawal doesn't wait for it.

**Copies and tables**
- Only a dataset can be copied, and a copy can't be passed on or be a source. It has to be accounted
  for even if it was never downloaded.
- Whenever a collaborator's download or publication gets 409 `not_permitted`, its message is "This
  copy isn't available for that use."
- A collaborator has one code for a participant throughout a study.
- An undone recall leaves no trace, so a publication may be dated while it lasted, and a run may
  later replace the copy.
- A table is uploaded once. A cell is a number, `NA`, `NaN` or empty. A row's participant has to be
  a contributor, or be left empty. A column's name begins with a letter.
- A table is refused if a later column has `participant` in its name and repeats every row's number.
- It's also refused if any later column holds the row's own number for at least three participants,
  and no other number in a participant's row. `2.0` is 2, and `NA`, `NaN` and empty cells are
  ignored. The refusal names the leftmost such column.

**Separable datasets**
- A separable dataset's source datasets are separable too, and its table has no row that's nobody's.
  Only a dataset's details have `separable`, and not a recording's or a copy's.
- Once it has no use left, a participant's rows are kept while its rebuild is open for a use that
  they haven't withdrawn, even if its deletion is confirmed. A withdrawal, a waiver or a replacement
  that ends this removes them, and they leave the store's files within an hour.
- Kept rows and their header count toward the 256 MiB. The header is kept while a run could keep
  anyone, so if those who remain had no rows, the new table is just the header.
- A run's dataset has the old title, and the remaining people's recordings, oldest first. Its uses
  are those that the old one was registered with, less any that someone remaining has withdrawn. Its
  rows keep their uploaded order. Neither its columns nor its copies' titles can get a run refused.
- A run replaces each copy that a withdrawal ended, deleted or not, if the new dataset has all the
  uses that it was given. A copy is replaced once at most, and never while it's recalled.
- A run is judged by the study as it would be afterwards: the rows that it frees don't count, and
  each new copy is an item with one source.

**Names**
- A copy's title and a table's column names are refused if they have a word, other than an initial,
  from any participant's name. Case, accents and strokes (ø, ł) are ignored. It's also found when run
  together, as in `veraberg` or `gazeBerg`. Inside a longer word with no capital to mark it, a name
  has to have at least six letters, or be in a script with no case.
- In any script, an initial is a word of one letter, with any marks on it, that's directly followed
  by a full stop: `.`, its wide or small form, or Urdu's `۔`, but not `。`. In a script with case, a
  lone letter needs no full stop. Initials are found when they're run together with another word of
  the name, and `J.R.` is found as `JR`.
- Titles and columns are also refused if they have a participant's whole account name, in any case,
  with no letter or digit directly before or after it. One of under four characters doesn't count.
- Someone whose name or account name is already in a title or a column can still be enrolled. From
  then on collaborators see `(withheld)` for that title, and `withheld_3` for a third column.
- The service's own words aren't screened: `participant`, `(withheld)` and the like of `withheld_3`.
  Nor is the researcher's account name, even if they take part. A collaborator who is also a
  volunteer sees the titles of the study and its publications as they were written.

**Publications**
- A receipt lists a publication whatever its use, and not only those for a withdrawn one.
- One can be registered after a withdrawal, if its `published_at` is from before the use was lost.

**Limits**
- An account runs up to 20 studies. A study has up to 1,000 participants, 10,000 items with 500,000
  sources in all, 2,000 publications and 256 MiB of tables. Each collaborator may register 100 of
  those publications.
- A dataset has up to 1,000 sources. A table has up to 16 MiB and 1,000 columns. A title or a name
  has up to 200 characters, and a column's name up to 100.
- A page of a collaborator's copies ends before it would reach a sixth study.
- After 100 withdrawals a volunteer can't widen their consent, but can always narrow it.

**A full or busy server**
- A server can be full before its data takes half of its memory. That's when the data, and up to
  200 MiB for a withdrawal from all of it, come to 60%. That share is smaller under 400M, and is 39%
  at 128M.
- A large table gets 507, before it's read, unless there's room for five times its size, or seven if
  it's separable. A run needs room for six times its kept rows, and to replace its dataset's copies.
- For an upload, a new copy or an undo, the 507 comes after the 404 for someone else's study. For a
  copy or an undo, it comes before the other refusals.
- Requests that add data take turns, and one that has waited 30 s gets 503. Large uploads and
  replies that are under way share an eighth of the memory. Past that an upload waits, and a read
  gets 503.

**Data that earlier versions saved**
- A dataset that was registered with a use that a source lacks keeps it, for as long as everyone in
  it permits that.
- A recall from before there were runs left no mark on its copy. Such a copy counts as recalled
  while it's suspended and no withdrawal affects it.
- A recall of a copy that had already been replaced stands, and doesn't reach the replacement.
