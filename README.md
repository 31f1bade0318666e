# Study consent and withdrawal

An HTTP service that follows each volunteer's consent through recordings, derived datasets and
shared copies. A volunteer permits any of three uses: `analyze`, `share` and `present` (in talks).
When they narrow that, the affected downloads stop, the service orders deletions and rebuilds, and
the volunteer gets a receipt. NOTES.md has the open questions, the finer rules and the limits.

## Running it

    stet build
    tmp/main

It listens on http://127.0.0.1:8080 and keeps its data in data/. `HOST`, `PORT` and `DATA` change
those, and `HOSTS` lists the names that it answers to. The data isn't encrypted, so encrypt the disk.

This follows one volunteer from consent to a complete withdrawal. It needs curl and jq.

```sh
U=http://127.0.0.1:8080
join() { curl -s $U/join --json '{"name":"'$1'","password":"a long password"}' | jq -r .token; }
as() { token=$1 path=$2; shift 2; curl -s -H "Authorization: Bearer $token" "$U$path" "$@"; }
rita=$(join rita) vera=$(join vera) cleo=$(join cleo)

# Rita runs a study, and Vera chooses what she permits.
id=$(as $rita /studies --json '{"title":"Reading on screens"}' | jq -r .id)
S=/studies/$id
as $rita $S/participants --json '{"account":"vera","name":"Vera Berg"}'
as $vera /consents/$id -X PUT --json '{"uses":["analyze","share","present"]}'

# Rita makes a dataset from Vera's recording, shows it in a talk, and gives Cleo a copy.
R=$(as $rita $S/recordings --json '{"title":"Session 1","participant":1}' | jq -r .id)
D=$(as $rita $S/datasets --json '{"title":"Fixations","sources":["'$R'"]}' | jq -r .id)
printf 'participant,x,y\n1,0.25,0.5\n' | as $rita $S/datasets/$D/table -X PUT --data-binary @-
as $rita $S/datasets/$D/publications --json '{"title":"Where we look","use":"present"}'
C=$(as $rita $S/copies --json \
  '{"title":"Gaze","dataset":"'$D'","collaborator":"cleo","uses":["analyze"]}' | jq -r .id)
as $cleo /copies/$C/table    # The row has Cleo's own code for Vera.

# Vera withdraws. Her receipt is complete once all three items are accounted for.
W=$(as $vera /consents/$id -X PUT --json '{"uses":[]}' | jq -r .receipt.id)
as $cleo /copies/$C/table    # not_permitted
as $rita $S/orders/$R/confirmation --json '{"keeps":[]}'
as $rita $S/orders/$D/confirmation --json '{"keeps":[]}'
as $cleo /copies/$C/deletion -X POST
as $vera /consents/$id/receipts/$W | jq
```

## Routes

`POST /join` and `POST /login` take `{name, password}` and return a bearer token, which
`POST /logout` ends. One account can be a researcher, a volunteer and a collaborator. Whatever isn't
the caller's gets 404. A list is `{items, next}`, and takes `?limit=` (up to 200) and `?from=NEXT`.
An error is `{error, message}`.

| A volunteer | |
|-|-|
| `GET /consents` | Their studies, and what they permit in each |
| `PUT /consents/:study` `{uses}` | Sets all that they permit. If that takes a use away, the reply has a `receipt` |
| `GET /consents/:study/receipts`, `…/:id` | A receipt's `status`, and what's `outstanding`, `finished` and `already_published` |

| A collaborator | |
|-|-|
| `GET /copies`, `…/:id` | Their copies. One that's `suspended` has to be deleted, with all that was made from it |
| `GET /copies/:id/table` | The table, with their own participant codes |
| `POST /copies/:id/deletion` | Confirms that a suspended copy is deleted |
| `POST /copies/:id/publications` `{title, use, published_at?}` | Registers a talk or a paper |

A researcher begins with `POST /studies` `{title}`, and has `GET /studies` and `GET /studies/:study`.

| A researcher, under `/studies/:study` | |
|-|-|
| `POST /participants` `{account, name}`, `GET /participants` | Enrolls a volunteer's account, and gives them a number |
| `POST /recordings` `{title, participant}` | Registers a recording, whose file stays with the researcher |
| `POST /datasets` `{title, sources, uses?, replaces?}` | Registers a dataset made from recordings and datasets. Its `uses` default to all that every source allows |
| `PUT /datasets/:id/table`, `GET /datasets/:id/table?use=` | Its CSV. The first column is `participant`, with their number, and the other cells are numbers |
| `POST /copies` `{title, dataset, collaborator, uses}` | Gives a copy to a collaborator's account |
| `GET /copies/:id/codes`, `POST /copies/:id/recall` | Says whom its codes stand for, or orders its deletion |
| `GET /items`, `…/:id` | Recordings, datasets and copies, with their contributors and allowed uses |
| `POST /datasets/:id/publications` `{title, use, published_at?}`, `GET /publications` | Talks, papers and data releases |
| `POST /withdrawals` `{participant, withdraws}`, `GET /withdrawals`, `…/:id` | Records a withdrawal for a volunteer, and shows the receipts |
| `GET /orders` | The items to `delete`, or to `restrict` to the uses that they keep |
| `POST /orders/:id/confirmation` `{keeps}` | Confirms an order, by repeating its `keeps` |
| `GET /rebuilds`, `…/:id` | The datasets to rebuild, sources first. For each: which recordings to use, and whom to leave out |
| `DELETE /rebuilds/:id` | Waives a rebuild. Registering a dataset that `replaces` the old one also closes it |

## What's proved, and what isn't

These are proved, taking the store and sign-in on trust. Most are in src/ledger_facts.stet.
- Whoever is in a source is in everything registered as made from it, at any depth. No route can
  leave a dataset or a copy with a use that one of those people doesn't permit.
- A table is only released for a dataset or a copy whose contributors all permit the use that's
  asked for. That the routes ask for the right use, and get the right table, is only tested.
- A withdrawal waits for exactly the items that are held beyond the new consent, and its receipt
  says `complete` exactly when none of them still is. The receipt's lists are only tested.
- Once all of a volunteer's withdrawals are complete, no registered dataset or copy is held for a
  use that they don't permit. If they permit nothing, their recordings are confirmed deleted too.
- A stored name can only be read for the study's researcher, or to look for it in a text.

These are checked at every write, which is refused if it breaks one: only a volunteer widens their
consent, an item never regains a use, only its holder accounts for an item, a dataset's table goes
with its last use, and withdrawals and publications are never edited or removed.

The rest is only tested: rebuild plans, participant codes, what a table or a title may hold, the
list of publications, who may use each route, races, crashes, and breaking off a download that's
under way. A slow model checks uses, orders and receipts on generated histories. test/largest.py
runs the largest tables, and slow/full_study.sh a study at every limit.

The service can't see anyone's disk. It trusts the researcher to register each dataset's true
sources, and each holder to delete what they say they have. Gaze data can itself identify a person,
and two collaborators with the same rows could match them by their values.
