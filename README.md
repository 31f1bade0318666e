# Study consent and withdrawal

An HTTP service that follows each volunteer's consent through recordings, derived datasets and
shared copies. A volunteer permits any of three uses: `analyze`, `share` and `present` (in talks).
When they narrow that, the affected downloads stop, the service orders deletions and rebuilds, and
the volunteer gets a receipt. NOTES.md has the finer rules and the quotas.

## Running it

    stet build
    tmp/main

It listens on http://127.0.0.1:8080 and keeps its data in data/. `HOST`, `PORT` and `DATA` change
those, and `HOSTS` lists the names that it answers to. The data isn't encrypted, so encrypt the disk.
It's all held in memory too, and may take half of `STET_MEMORY`, which defaults to the machine's.
A separable table is held twice, whole and by participant, with 200 bytes more for each contributor.

Give it at least 128M. It keeps room for a withdrawal from all of a study and some hundreds after it,
and refuses new data with 507 once that would be lost. With 1,000 volunteers in each, 128M takes
about 1,300 datasets, 256M about 5,000, and 512M a whole study. A 16 MiB table needs about 256M.

From time to time the store compacts its files, and every write does a little of that. With the
largest tables, a small request may then take a second or so.

**If data that's already saved needs more memory,** as after hundreds of withdrawals, an upgrade or a
move to a smaller server, a login or a withdrawal may fail with 500, 503 or 507, and the downloads
then go on. Stop the server, double `STET_MEMORY`, start it on the same data, and send the withdrawal
again. Repeat that until new items are accepted too, which shows that there's room for any withdrawal.

**To copy the data safely,** stop the server with SIGTERM, and wait for it to exit with 0. Copy the
whole folder, and compare the two, as with `diff -r`. Never copy it while the server runs, or after
it was killed: start it and stop it first. To move the service, don't start the old server again. If
you have to start from an older copy, keep collaborators out until you've repeated every withdrawal
and recall since it was made. So keep your own note of those.

**Set `STUDY_KEY` on any server that others can reach,** and hand it to your researchers. Without it,
anyone who signs up can begin a study and fill the server. It needs at least 16 characters, or the
server won't start. Only beginning a study takes it, so you can change it at any restart.

This follows one volunteer from consent to a complete withdrawal. It needs curl and jq.

```sh
U=http://127.0.0.1:8080
join() { curl -s $U/join --json '{"name":"'$1'","password":"a long password"}' | jq -r .token; }
as() { token=$1 path=$2; shift 2; curl -s -H "Authorization: Bearer $token" "$U$path" "$@"; }
rita=$(join rita) vera=$(join vera) cleo=$(join cleo)

# Rita runs a study, and Vera chooses what she permits.
id=$(as $rita /studies --json '{"title":"Reading on screens"}' | jq -r .id)
S=/studies/$id
as $rita $S/participants --json '{"account":"vera","name":"Vera Berg"}'
as $vera /consents/$id -X PUT --json '{"uses":["analyze","share","present"]}'

# Rita makes a dataset from Vera's recording, shows it in a talk, and gives Cleo a copy.
R=$(as $rita $S/recordings --json '{"title":"Session 1","participant":1}' | jq -r .id)
D=$(as $rita $S/datasets --json '{"title":"Fixations","sources":["'$R'"]}' | jq -r .id)
printf 'participant,x,y\n1,0.25,0.5\n' | as $rita $S/datasets/$D/table -X PUT --data-binary @-
as $rita $S/datasets/$D/publications --json '{"title":"Where we look","use":"present"}'
C=$(as $rita $S/copies --json \
  '{"title":"Gaze","dataset":"'$D'","collaborator":"cleo","uses":["analyze"]}' | jq -r .id)
as $cleo /copies/$C/table    # The row has Cleo's own code for Vera.

# Vera withdraws. Her receipt is complete once all three items are accounted for.
W=$(as $vera /consents/$id -X PUT --json '{"uses":[]}' | jq -r .receipt.id)
as $cleo /copies/$C/table    # not_permitted
as $rita $S/orders/$R/confirmation --json '{"keeps":[]}'
as $rita $S/orders/$D/confirmation --json '{"keeps":[]}'
as $cleo /copies/$C/deletion -X POST
as $vera /consents/$id/receipts/$W | jq
```

## Routes

`POST /join` and `POST /login` take `{name, password}` and return a bearer token, which
`POST /logout` ends. One account can be a researcher, a volunteer and a collaborator. Whatever isn't
the caller's gets 404. A list is `{items, next}`, and takes `?limit=` (up to 200) and `?from=NEXT`.
A page may be short, so read on until `next` is null. An error is `{error, message}`.

| A volunteer | |
|-|-|
| `GET /consents` | Their studies, and what they permit in each |
| `PUT /consents/:study` `{uses}` | Sets all that they permit. If that takes a use away, the reply has a `receipt` |
| `GET /consents/:study/receipts`, `…/:id` | A receipt's `status`, and what's `outstanding`, `finished` and `already_published` |

| A collaborator | |
|-|-|
| `GET /copies`, `…/:id` | Their copies. One that's `suspended` has to be deleted, with all that was made from it. Its `replaced_by` lists the copy that a run gave in its place |
| `GET /copies/:id/table` | The table, with their own participant codes. It's grouped in ascending order of those, as the copy's `participants` are, and nobody's rows come last. Each group keeps its uploaded order. A replacement gets 409 `delete_first` until every copy that it replaces, directly or not, is confirmed deleted |
| `POST /copies/:id/deletion` | Confirms that a suspended copy is deleted |
| `POST /copies/:id/publications` `{title, use, published_at?}` | Registers a talk or a paper |

A researcher begins with `POST /studies` `{title, key?}`, and has `GET /studies` and
`GET /studies/:study`. Where `STUDY_KEY` is set, a missing or wrong `key` gets 403 `not_approved`.

| A researcher, under `/studies/:study` | |
|-|-|
| `POST /participants` `{account, name}`, `GET /participants` | Enrolls a volunteer's account, and gives them a number |
| `POST /recordings` `{title, participant}` | Registers a recording, whose file stays with the researcher |
| `POST /datasets` `{title, sources, uses?, replaces?, separable?}` | Registers a dataset made from recordings and datasets. Its `uses` default to all that every source allows. `separable` is the researcher's word that each row is from its own participant's data alone |
| `PUT /datasets/:id/table`, `GET /datasets/:id/table?use=` | Its CSV. The first column is `participant`, with their number, and the other cells are numbers |
| `POST /copies` `{title, dataset, collaborator, uses}` | Gives a copy to a collaborator's account |
| `GET /copies/:id/codes`, `POST /copies/:id/recall` | Says whom its codes stand for, or orders its deletion. A copy that's been replaced gets 409 `already_replaced`, so recall its replacement |
| `DELETE /copies/:id/recall` | Undoes a recall. The copy is `active` again, as it was given, and the order to delete it is gone |
| `GET /items`, `…/:id` | Recordings, datasets and copies, with their contributors and allowed uses |
| `POST /datasets/:id/publications` `{title, use, published_at?}`, `GET /publications` | Talks, papers and data releases |
| `POST /withdrawals` `{participant, withdraws}`, `GET /withdrawals`, `…/:id` | Records a withdrawal for a volunteer, and shows the receipts |
| `GET /orders` | The items to `delete`, or to `restrict` to the uses that they keep |
| `POST /orders/:id/confirmation` `{keeps}` | Confirms an order, by repeating its `keeps` |
| `GET /rebuilds`, `…/:id` | The datasets to rebuild, sources first. For each: which recordings to use, and whom to leave out |
| `DELETE /rebuilds/:id` | Waives a rebuild. Registering a dataset that `replaces` the old one also closes it |
| `POST /rebuilds/:id/run` `{uses?}` | Rebuilds a separable dataset, and gives its ended copies out again. Replies `{id, uses, left_out, copies}` |

A refused undo changes nothing, and gets the first of 404, 409 `not_recalled`, 409 `already_deleted`
and 409 `not_permitted`. The last means that a withdrawal, before or after the recall, took away one
of the copy's uses, even if that's permitted again. On a full server an undo gets 507, and so does
widening a consent.

A run is for all the uses that the rebuild lists, unless it's given some. It leaves out whoever has
withdrawn one of those since the dataset was registered. Unlike a plan, it does so even if they've
permitted it again. The others' rows are kept for this, after the old dataset's downloads have
stopped. A refused run changes nothing, and gets the first of 404, 422 `not_separable`,
409 `no_rebuild`, 409 `nobody_left`, 404 `no_table`, and 507 or 409 `over_quota`.

## What's proved, and what isn't

The proofs take the store and sign-in on trust, and start from data that these routes saved. The
numbers are those of the rules in NOTES.md.

The proofs go by the service's records. It's only tested that those match what was asked for: a
dataset's sources, a volunteer's consent, the uses that a withdrawal takes away, and the uses that a
run is for.

**Proved**
- **Consent (1).** Whoever is in a source is in everything registered as made from it, at any depth.
  An item's sources and contributors never change. No route can leave a dataset or a copy with a
  use that one of those people doesn't permit.
- **Downloads (1, 2).** A table is released only for a use that its item has and all its
  contributors permit, and that's asked again for each batch of rows. It's the dataset's own table,
  or for a copy that of its source. A researcher's download asks for the use in the request, and a
  collaborator's for sharing. Reading a table from CSV, grouping a copy's rows (8) and cutting a
  table into batches are only tested.
- **Receipts (2, 3).** A withdrawal waits for exactly those of the volunteer's datasets and copies
  that someone holds for a use that's no longer permitted. If nothing is permitted, it waits for
  their recordings too. Each item is `outstanding` until its holder, and nobody else, confirms
  giving up those uses, and then it's `finished`. The status is `complete` exactly when nothing is
  outstanding. A receipt's dates and outcomes, that a route shows the receipt that was asked for,
  and the list of orders are only tested.
- **Nothing is left (3).** Once all of a volunteer's withdrawals are complete, no registered dataset
  or copy is held for a use that they don't permit. If they permit nothing, their recordings are
  confirmed deleted too.
- **Nothing comes back (4).** A dataset never regains a use, and a copy that's on a receipt is never
  active again. A new dataset or copy has only uses that all its sources have. A recording that's to
  be deleted stays so, but one that's kept serves whatever its volunteer permits today. A dataset
  that an earlier version registered may have more uses than its sources.
- **Recalls (12).** A recall that succeeds marks its copy, and only an undo removes that mark. No
  route leaves a marked copy with a use or a replacement, unless an earlier version saved it so.
  Which recalls are accepted, and the refusal of the others, are only tested.
- **Undoing a recall (12, 13).** No route brings back a copy whose deletion is confirmed. An undo
  makes a suspended copy active, with its old title, holder and people. It changes no consent,
  withdrawal or other item, and so no other order. That a valid undo is accepted, and which refusal
  any other gets, are only tested.
- **Names (5).** A stored name is only read for the study's researcher, or to look for it in a text.
  A collaborator is shown no copy's title or column's name in which a name is found. Here a name is
  a participant's enrolled name or their account's. Names make no other difference to a copy's
  details or its header, or to a refusal of either. Gathering a study's names and finding one are
  only tested. So is that names make no other difference to the list of copies, and that the two
  routes which show copies add nothing of their own.
- **Codes (5).** In every row that a collaborator downloads, the number in the first cell is replaced
  by a code that's made for that collaborator. The other cells are unchanged, even if one holds that
  number. The codes themselves are only tested: that they stay the same, and that no two
  collaborators, participants or studies share one.
- **Publications (6).** One is only saved for a use that its item allows, or lost after the
  publication's date. A receipt lists exactly those from the volunteer's data that were registered
  or dated before the withdrawal. That a valid one is accepted, and the details that a receipt shows
  of each, are only tested. No collaborator registers more than their share.
- **Studies (7).** A study stays with the researcher who began it. Keeping other people out of a
  study, a consent or a copy is only tested, apart from the checks at every write below.
- **The key (9).** On a server that has a key, `POST /studies` writes nothing unless the key that it
  was sent is exactly that one, and no other route makes the secret for a new study's codes. Reading
  the key from the setting and from the body is only tested, and so is that it's never shown, logged
  or saved.
- **Runs (3, 10).** A run chooses to leave out exactly those who are recorded as withdrawing a use
  that it's for. That the new dataset has just the others is checked on every run. Nobody in it is
  recorded as withdrawing one of its uses, and its table is made from just their kept rows.
  Splitting a table by participant and joining it again are only tested. A run changes no
  withdrawal, and leaves each older item's uses, order and confirmations as they were.
- **Kept rows (11).** A participant's rows are kept for rebuilding only while their dataset has a
  use, or is to be rebuilt for one, that they aren't recorded as withdrawing. For a new table,
  that's checked as it's saved. That rows are kept for as long as they should be, count toward the
  limit, and don't get a withdrawal refused is only tested.
- **Fair use.** A study's names are never gathered during a write, where a withdrawal would have to
  wait. A page of copies gathers those of at most five studies. Every write goes through the check
  for a full server, and does so in its turn, apart from sign-ins, consents, withdrawals, recalls,
  confirmations and waivers. That this leaves room for a withdrawal (14) rests on measured
  estimates, and is only tested.
- **Small requests (15).** Every route that writes is added through the one helper that raises its
  limit on CPU time. That the raised limit applies, and is enough, is only tested.

**Checked at every write,** which is refused if it breaks one: only a volunteer widens their
consent, only the researcher enrolls someone, gives a copy or undoes a recall (12), a dataset's whole
table goes with its last use, and a publication is added by its item's holder and is never edited or
removed.

**Only tested:** rebuild plans, what a table may hold, races, crashes, erasing withdrawn rows from
the store's files, and breaking off a download that's under way. So are a run's refusals and
sources, that it keeps every use that it can, which copies it replaces, `delete_first`, and the
message of a collaborator's refusal.
- A slow model, with three volunteers and two collaborators, checks on generated histories what's
  accepted and refused, and the uses, orders, receipts, rebuild plans, runs, kept rows, tables and
  codes that follow.
- src/access.tests sends each write to a study as its owner, and as those who mustn't send it. That
  includes registering a replacement, which the generated access test says that it can't finish. Its
  other note is about publishing a copy for `share`, which is always refused.
- A two-worlds test has a collaborator try the routes under two different names for a volunteer.
- test/largest.py runs the largest tables and rebuilds, and stalled downloads. In test/strangers.py, a
  stranger tries to slow down the server. slow/full_size.sh adds a study at every limit.
- On servers of 128M to 512M, test/overlapping.py withdraws during bursts of requests that add data.
  test/large_studies.py and test/full_servers.py withdraw once no more is accepted, and in
  test/everyone_withdraws.py all 1,000 volunteers do.
- test/small_requests.py sends small requests between the largest uploads and runs.
  slow/small_requests.sh sends more, to a server that's slowed down.

## Limits that remain
- The service can't see anyone's disk. It trusts the researcher to register each dataset's true
  sources and whether it's separable, and each holder to delete what they say they have, and to date
  a publication truly. It even accepts a date from before the item existed.
- Gaze data can itself identify a person. Two collaborators can still match their copies by equal
  measurements, or by a column that's only derived from the numbers, such as the number plus 100.
  So they can by the numbers themselves, in a column that NOTES.md's rules let through or in a table
  that was saved before those rules. One stray value, such as -99, gets a column through, and so do
  other people's numbers, such as a partner's. A rebuilt table isn't checked again.
- A collaborator can tell which of their codes a replacement leaves out.
- Kept rows record their places in the uploaded table, so the store shows where removed rows stood.
- The screen for names misses nicknames, other spellings (`Mueller` for Müller), a short name in a
  longer word (`Veras`, `Veraの視線` and `BERGgaze` for Vera Berg), and part of a name that was
  enrolled with no space (小明 of 王小明).
- It also refuses some ordinary words: `pupil_min` for Min Park, `데이터` for 이 수진, and `क्रम` for
  राम शर्मा. An enrolled name can't be corrected.
- A collaborator who saw a title or a column before it was withheld can guess that it names a
  newcomer, who is never in that copy.
- A copy that's given by hand doesn't wait for an older one's deletion, as a run's does.
- A wrong id in `replaces` closes that rebuild for good.
- A paper that appears after its copy was suspended has to be registered by the researcher, on the
  dataset.
- Starting from an older or cut-short copy of the data undoes the withdrawals that it lacks. "Running
  it" says how to copy the data safely.
- Whoever can begin a study can fill the server's memory or its disk. Strangers who sign up, or
  volunteers who keep changing their consent, can fill a small server even with `STUDY_KEY` set.
- Memory is kept for withdrawals, but a full disk, or a flood of sign-ups or withdrawals, could still
  get a large one refused. Each withdrawal's record takes about 50 bytes for each item that it waits
  for. In the largest study that a server accepts, about 900 fit at 128M, 400 at 256M and 500 at 512M.
  The rest need more memory, as "Running it" says.
