# Study consent and withdrawal

This is an HTTP service for a researcher who records volunteers, makes datasets from the recordings
and gives copies to collaborators. It follows each volunteer's consent through all of those, which
it calls *items*.

A volunteer permits any of three uses: `analyze`, `share` and `present` (in talks). Taking a use away
is a *withdrawal*. The affected downloads then stop, and whoever holds an affected item gets an
*order* to delete it or to stop that use. The volunteer gets a *receipt*, which shows what's finished
and what was already published. The researcher can also *recall* a copy, which orders its deletion
though no consent has changed.

A dataset that loses a use is listed for a *rebuild*, with a plan of whom to leave out. It's
*separable* if the researcher says that each of its rows comes from one volunteer's data alone. The
service can rebuild such a dataset itself, by dropping the withdrawn rows and giving out new copies.
That's called a *run*.

NOTES.md has the rules that must always hold, the finer rules and the quotas.

## Trying it

Build the server and start it. It listens on http://127.0.0.1:8080, and keeps its data in data/.

    stet build
    tmp/main

Then run this in another terminal. It follows a volunteer from her consent to a complete withdrawal,
and needs curl 7.82 or later and jq. Its accounts can only be made once, so to try it again, restart
the server on an empty folder, as in `DATA=tmp/second tmp/main`.

```sh
U=http://127.0.0.1:8080
join() { curl -s $U/join --json '{"name":"'$1'","password":"a long password"}' | jq -r .token; }
as() { token=$1 route=$2; shift 2; curl -s -H "Authorization: Bearer $token" "$U$route" "$@"; }
rita=$(join rita) vera=$(join vera) umar=$(join umar) cleo=$(join cleo)

echo "1. Rita enrolls Vera and Umar, who permit every use."
id=$(as $rita /studies --json '{"title":"Reading on screens"}' | jq -r .id)
S=/studies/$id
as $rita $S/participants --json '{"account":"vera","name":"Vera Berg"}' | jq -c .
as $rita $S/participants --json '{"account":"umar","name":"Umar Said"}' | jq -c .
as $vera /consents/$id -X PUT --json '{"uses":["analyze","share","present"]}' | jq -c .
as $umar /consents/$id -X PUT --json '{"uses":["analyze","share","present"]}' | jq -c .

echo "2. Rita makes a dataset, shows it in a talk and gives Cleo a copy, which Cleo downloads."
R1=$(as $rita $S/recordings --json '{"title":"Session 1","participant":1}' | jq -r .id)
R2=$(as $rita $S/recordings --json '{"title":"Session 2","participant":2}' | jq -r .id)
D=$(as $rita $S/datasets --json \
  '{"title":"Fixations","sources":["'$R1'","'$R2'"],"separable":true}' | jq -r .id)
printf 'participant,x\n1,0.25\n2,0.75\n' | as $rita $S/datasets/$D/table -X PUT --data-binary @-
as $rita $S/datasets/$D/publications --json '{"title":"Where we look","use":"present"}' |
  jq -c '{title, by}'
C=$(as $rita $S/copies --json \
  '{"title":"Gaze","dataset":"'$D'","collaborator":"cleo","uses":["analyze"]}' | jq -r .id)
as $cleo /copies/$C/table

echo "3. Vera withdraws everything. Cleo's download stops, and three items have orders."
W=$(as $vera /consents/$id -X PUT --json '{"uses":[]}' | jq -r .receipt.id)
as $cleo /copies/$C/table | jq -c .
as $rita $S/orders | jq -c '.items[] | {kind, holder, action}'

echo "4. A run rebuilds the dataset without her."
N=$(as $rita $S/rebuilds/$D/run --json '{}' | jq -r .id)
as $rita "$S/datasets/$N/table?use=analyze"

echo "5. Rita and Cleo confirm their deletions, which completes Vera's receipt."
as $rita $S/orders/$R1/confirmation --json '{"keeps":[]}'
as $rita $S/orders/$D/confirmation --json '{"keeps":[]}'
as $cleo /copies/$C/deletion -X POST
as $vera /consents/$id/receipts/$W |
  jq -c '{status, finished: [.finished[].kind], already_published: [.already_published[].title]}'
```

It prints the following. Cleo's table has her own codes in place of the participants' numbers. Yours
will be different, and so may the order of those two rows.

```text
1. Rita enrolls Vera and Umar, who permit every use.
{"participant":1,"account":"vera","name":"Vera Berg","uses":[]}
{"participant":2,"account":"umar","name":"Umar Said","uses":[]}
{"uses":["analyze","share","present"]}
{"uses":["analyze","share","present"]}
2. Rita makes a dataset, shows it in a talk and gives Cleo a copy, which Cleo downloads.
{"title":"Where we look","by":"rita"}
participant,x
c36e8c7306480166e7c67,0.75
cb4984707233911465e8b,0.25
3. Vera withdraws everything. Cleo's download stops, and three items have orders.
{"error":"not_permitted","message":"This copy isn't available for that use."}
{"kind":"recording","holder":"rita","action":"delete"}
{"kind":"dataset","holder":"rita","action":"delete"}
{"kind":"copy","holder":"cleo","action":"delete"}
4. A run rebuilds the dataset without her.
participant,x
2,0.75
5. Rita and Cleo confirm their deletions, which completes Vera's receipt.
{"status":"complete","finished":["recording","dataset","copy"],"already_published":["Where we look"]}
```

## Routes

`POST /join` and `POST /login` take `{name, password}` and return a bearer token, which
`POST /logout` ends. One account can be a researcher, a volunteer and a collaborator. Whatever isn't
the caller's gets 404. A list is `{items, next}`, and takes `?limit=` (up to 200) and `?from=NEXT`.
A page may be short, so read on until `next` is null. An error is `{error, message}`.

| A volunteer | |
|-|-|
| `GET /consents` | Their studies, and what they permit in each |
| `PUT /consents/:study` `{uses}` | Sets all that they permit. If that takes a use away, the reply has a `receipt` |
| `GET /consents/:study/receipts`, `…/:id` | A receipt's `status`, and what's `outstanding`, `finished` and `already_published` |

| A collaborator | |
|-|-|
| `GET /copies`, `…/:id` | Their copies. One that's `suspended` has to be deleted, with all that was made from it. Its `replaced_by` lists the copy that a run gave in its place |
| `GET /copies/:id/table` | The table, with their own participant codes. It's grouped in ascending order of those, as the copy's `participants` are, and nobody's rows come last. Each group keeps its uploaded order. A replacement gets 409 `delete_first` until every copy that it replaces, directly or not, is confirmed deleted |
| `POST /copies/:id/deletion` | Confirms that a suspended copy is deleted. Nobody but its holder can |
| `POST /copies/:id/publications` `{title, use, published_at?}` | Registers a talk or a paper |

A researcher begins with `POST /studies` `{title, key?}`, and has `GET /studies` and
`GET /studies/:study`. Where `STUDY_KEY` is set, a missing or wrong `key` gets 403 `not_approved`.

| A researcher, under `/studies/:study` | |
|-|-|
| `POST /participants` `{account, name}`, `GET /participants` | Enrolls a volunteer's account, and gives them a number |
| `POST /recordings` `{title, participant}` | Registers a recording, whose file stays with the researcher |
| `POST /datasets` `{title, sources, uses?, replaces?, separable?}` | Registers a dataset made from recordings and datasets. It can only have `uses` that every source allows, and by default has all of those |
| `PUT /datasets/:id/table`, `GET /datasets/:id/table?use=` | Its CSV. The first column is `participant`, with their number, and the other cells are numbers |
| `POST /copies` `{title, dataset, collaborator, uses}` | Gives a copy to a collaborator's account |
| `GET /copies/:id/codes`, `POST /copies/:id/recall` | Says whom its codes stand for, or orders its deletion. A copy that's been replaced gets 409 `already_replaced`, so recall its replacement |
| `DELETE /copies/:id/recall` | Undoes a recall. The copy is `active` again, as it was given, and the order to delete it is gone |
| `GET /items`, `…/:id` | Recordings, datasets and copies, with their contributors and allowed uses |
| `POST /datasets/:id/publications` `{title, use, published_at?}`, `GET /publications` | Talks, papers and data releases |
| `POST /withdrawals` `{participant, withdraws}`, `GET /withdrawals`, `…/:id` | Records a withdrawal for a volunteer, and shows the receipts |
| `GET /orders` | The items to `delete`, or to `restrict` to the uses that they keep |
| `POST /orders/:id/confirmation` `{keeps}` | Confirms an order, by repeating its `keeps` |
| `GET /rebuilds`, `…/:id` | The datasets to rebuild, sources first. For each: which recordings to use, and whom to leave out |
| `DELETE /rebuilds/:id` | Waives a rebuild. Registering a dataset that `replaces` the old one also closes it |
| `POST /rebuilds/:id/run` `{uses?}` | Rebuilds a separable dataset, and gives its ended copies out again. Replies `{id, uses, left_out, copies}` |

A recording is to be deleted only when its volunteer permits nothing. Until then it serves whatever
they permit, including uses that they add later or permit again.

A refused undo changes nothing, and gets the first of 404, 409 `not_recalled`, 409 `already_deleted`
and 409 `not_permitted`. The last means that a withdrawal, before or after the recall, took away one
of the copy's uses, even if that's permitted again.

A run is for all the uses that the rebuild lists, unless it's given some. It leaves out whoever has
withdrawn one of those since the dataset was registered. Unlike a plan, it does so even if they've
permitted it again. The others' rows are kept for this, after the old dataset's downloads have
stopped. A refused run changes nothing, and gets the first of 404, 422 `not_separable`,
409 `no_rebuild`, 409 `nobody_left`, 404 `no_table`, a full server's 507 and 409 `over_quota`.

## Running a server

`HOST` and `PORT` say where the server listens, and `HOSTS` lists the names that it answers to. `DATA`
is the folder for its data. The data isn't encrypted, so encrypt the disk.

**Set `STUDY_KEY` on any server that others can reach,** and hand it to your researchers. Without it,
anyone who signs up can begin a study and fill the server. It needs at least 16 characters, or the
server won't start. Only beginning a study takes it, so you can change it at any restart.

**Give it at least 128M of memory.** All the data is held in memory too, and may take half of
`STET_MEMORY`, which defaults to the machine's. With 1,000 volunteers in each, 128M takes about 1,300
datasets, 256M about 5,000, and 512M a whole study. A 16 MiB table needs about 256M. A separable table
is held twice, whole and by participant, with 200 bytes more for each contributor.

The rest of the memory is kept for withdrawals (rule 14 in NOTES.md). So a full server answers 507 to
new data, to a wider consent and to undoing a recall.

**If data that's already saved needs more memory,** as after hundreds of withdrawals, an upgrade or a
move to a smaller server, a login or a withdrawal may fail with 500, 503 or 507, and the downloads
then go on. Stop the server, double `STET_MEMORY`, start it on the same data, and send the withdrawal
again. Repeat that until new items are accepted too, which shows that there's room for any withdrawal.

**To copy the data safely,** stop the server with SIGTERM, and wait for it to exit with 0. Copy the
whole folder, and compare the two, as with `diff -r`. Never copy it while the server runs, or after
it was killed: start it and stop it first. To move the service, don't start the old server again. If
you have to start from an older copy, keep collaborators out until you've repeated every withdrawal
and recall since it was made. So keep your own note of those.

**Expect a slow write now and then.** From time to time the store compacts its files, and every write
does a little of that. With the largest tables, a small request may then take a second or so.

## What's proved

The numbers are those of the rules in NOTES.md. The proofs take the store and sign-in on trust, and
start from data that these routes saved. They go by the service's own records, and rest on the jobs
that are listed under "What's only tested".

- **Consent (1).** Whoever is in a source is in everything registered as made from it, at any depth.
  An item's sources and contributors never change. No route can leave a dataset or a copy with a
  use that one of those people doesn't permit.
- **Downloads (1, 2).** A table is released only for a use that its item has and all its
  contributors permit, and that's asked again for each batch of rows. It's the dataset's own table,
  or for a copy that of its source. A researcher's download asks for the use in the request, and a
  collaborator's for sharing.
- **Receipts (2, 3).** A withdrawal waits for exactly those of the volunteer's datasets and copies
  that someone holds for a use that's no longer permitted. If nothing is permitted, it waits for
  their recordings too. Each item is `outstanding` until its holder, and nobody else, confirms
  giving up those uses, and then it's `finished`. The status is `complete` exactly when nothing is
  outstanding.
- **Nothing is left (3).** Once all of a volunteer's withdrawals are complete, no registered dataset
  or copy is held for a use that they don't permit. If they permit nothing, their recordings are
  confirmed deleted too.
- **Nothing comes back (4).** A dataset never regains a use, and a copy that's on a receipt is never
  active again. A new dataset or copy has only uses that all its sources have, though a dataset from
  an earlier version may have more. A recording that's to be deleted stays so.
- **Recalls (12).** A recall that succeeds marks its copy, and only an undo removes that mark. No
  route leaves a marked copy with a use or a replacement, unless an earlier version saved it so.
- **Undoing a recall (12, 13).** No route brings back a copy whose deletion is confirmed. An undo
  makes a suspended copy active, with its old title, holder and people. It changes no consent,
  withdrawal or other item, and so no other order.
- **Names (5).** A stored name is only read for the study's researcher, or to look for it in a text.
  A collaborator is shown no copy's title or column's name in which a name is found. Here a name is
  a participant's enrolled name or their account's. Names make no other difference to a copy's
  details or its header, or to a refusal of either.
- **Codes (5).** In every row that a collaborator downloads, the number in the first cell is replaced
  by a code that's made for that collaborator. The other cells are unchanged, even if one holds that
  number.
- **Publications (6).** One is only saved for a use that its item allows, or lost after the
  publication's date. A receipt lists exactly those from the volunteer's data that were registered
  or dated before the withdrawal. No collaborator registers more than their share.
- **Studies (7).** A study stays with the researcher who began it.
- **The key (9).** On a server that has a key, `POST /studies` writes nothing unless the key that it
  was sent is exactly that one, and no other route makes the secret for a new study's codes.
- **Runs (3, 10).** A run chooses to leave out exactly those who are recorded as withdrawing a use
  that it's for. Nobody in the new dataset is recorded as withdrawing one of its uses, and its table
  is made from just its people's kept rows. A run changes no withdrawal, and leaves each older item's
  uses, order and confirmations as they were.
- **Kept rows (11).** Once a table is saved, a participant's rows are kept for rebuilding only while
  their dataset has a use, or is to be rebuilt for one, that they aren't recorded as withdrawing.
- **Fair use (14).** A study's names are never gathered during a write, where a withdrawal would have
  to wait. A page of copies gathers those of at most five studies. Every write goes through the check
  for a full server, and does so in its turn, apart from sign-ins, consents, withdrawals, recalls,
  confirmations and waivers.
- **Small requests (15).** Every route that writes is added through the one helper that raises its
  limit on CPU time.

## What's checked as the server runs

These aren't proved, but a write that would break one is refused.

- Only a volunteer widens their consent (4).
- Only the researcher enrolls someone, gives a copy or undoes a recall (7, 12).
- A dataset's whole table goes with its last use (11).
- A publication is added by its item's holder, and is never edited or removed.
- A run's new dataset has just those people whom the run didn't leave out (10).
- A new table's rows are kept only for contributors who haven't withdrawn all of its uses (11).

## What's only tested

- **Records.** They match what was asked for: a dataset's sources, a volunteer's consent, the uses
  that a withdrawal takes away, and the uses that a run is for.
- **Tables (2, 8).** A table is read correctly from CSV, and holds only what it may. A copy's rows are
  grouped by its codes, and no row is lost when a table is cut into batches. A withdrawal breaks off
  a download that's under way.
- **Receipts and orders (2, 3).** A receipt has the right dates and outcomes, and a route shows the
  one that was asked for. The list of orders and the plans for rebuilds are right.
- **Recalls (12).** A valid recall or undo is accepted, and any other gets the right refusal. A
  collaborator's refusal has the same message whatever its cause.
- **Names (5).** All of a study's names are gathered, and one that's in a text is found. They make no
  other difference to the list of copies, and the two routes that show copies add nothing of their own.
- **Codes (5).** They stay the same, and no two collaborators, participants or studies share one.
- **Publications (6).** A valid one is accepted, and a receipt shows the right details of each.
- **Access (7).** Other people are kept out of a study, a consent and a copy.
- **The key (9).** It's read correctly from the setting and from the body, and is never shown, logged
  or saved.
- **Runs (10).** A table is split by participant and joined again correctly. A run has the right
  refusals and sources, keeps every use that it can, and replaces the right copies. A replacement
  waits for the old copy's deletion.
- **Kept rows (11).** Rows are kept for as long as they should be, and count toward the limit.
  Withdrawn rows are erased from the store's files.
- **Room (14).** A full server has room for a withdrawal, and kept rows don't get one refused. This
  rests on measured estimates.
- **Small requests (15).** The raised limit on CPU time applies, and is enough.
- **Races and crashes.** Requests that race leave the rules true, and a withdrawal, a run or an undo
  is saved whole or not at all.

`stet prove` checks the proofs, and `stet test --scripts` runs the tests. These are the broadest:

- A slow model in src/ledger.tests, with three volunteers and two collaborators, checks on generated
  histories what's accepted and refused, and the uses, orders, receipts, rebuild plans, runs, kept
  rows, tables and codes that follow.
- src/access.tests sends each write to a study as its owner, and as those who mustn't send it. That
  includes registering a replacement, which the generated access test says that it can't finish. Its
  other note is about publishing a copy for `share`, which is always refused.
- In src/main.tests, a collaborator tries the routes under two different names for a volunteer.
- test/largest.py runs the largest tables and rebuilds, and stalled downloads. In test/strangers.py, a
  stranger tries to slow down the server.
- On servers of 128M to 512M, test/overlapping.py withdraws during bursts of requests that add data.
  test/large_studies.py and test/full_servers.py withdraw once no more is accepted, and in
  test/everyone_withdraws.py all 1,000 volunteers do.
- test/small_requests.py sends small requests between the largest uploads and runs.

The two scripts in slow/ take minutes, and are run by hand. slow/full_size.sh has a study at every
limit, and slow/small_requests.sh sends more small requests, to a server that's slowed down.

## Limits that remain
- The service can't see anyone's disk. It trusts the researcher to register each dataset's true
  sources and whether it's separable, and each holder to delete what they say they have, and to date
  a publication truly. It even accepts a date from before the item existed.
- Gaze data can itself identify a person. Two collaborators can still match their copies by equal
  measurements, or by a column that's only derived from the numbers, such as the number plus 100.
  So they can by the numbers themselves, in a column that NOTES.md's rules let through or in a table
  that was saved before those rules. One stray value, such as -99, gets a column through, and so do
  other people's numbers, such as a partner's. A rebuilt table isn't checked again.
- A collaborator can tell which of their codes a replacement leaves out.
- Kept rows record their places in the uploaded table, so the store shows where removed rows stood.
- The screen for names misses nicknames, other spellings (`Mueller` for Müller), a short name in a
  longer word (`Veras`, `Veraの視線` and `BERGgaze` for Vera Berg), and part of a name that was
  enrolled with no space (小明 of 王小明).
- It also refuses some ordinary words: `pupil_min` for Min Park, `데이터` for 이 수진, and `क्रम` for
  राम शर्मा. An enrolled name can't be corrected.
- A collaborator who saw a title or a column before it was withheld can guess that it names a
  newcomer, who is never in that copy.
- A copy that's given by hand doesn't wait for an older one's deletion, as a run's does.
- A wrong id in `replaces` closes that rebuild for good.
- A paper that appears after its copy was suspended has to be registered by the researcher, on the
  dataset.
- Starting from an older or cut-short copy of the data undoes the withdrawals that it lacks. "Running
  a server" says how to copy the data safely.
- Whoever can begin a study can fill the server's memory or its disk. Strangers who sign up, or
  volunteers who keep changing their consent, can fill a small server even with `STUDY_KEY` set.
- Memory is kept for withdrawals, but a full disk, or a flood of sign-ups or withdrawals, could still
  get a large one refused. Each withdrawal's record takes about 50 bytes for each item that it waits
  for. In the largest study that a server accepts, about 900 fit at 128M, 400 at 256M and 500 at 512M.
  The rest need more memory, as "Running a server" says.
