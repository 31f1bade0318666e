// Giving a copy, recalling it and undoing that. copies.tests has the collaborator's side.
import json
import tasks
import time
import server/scenarios { kill, minute, start, stored_rows, wait }
import ./scenes {
  Cast, created, is_refused, is_unavailable, Lab, open_cast, open_lab, open_shared, Shared, sign_up,
  two_rows, with_server,
}

with scenarios

const three_rows = "participant,x\n2,0.2\n1,0.4\n3,0.3\n"

fn ledger_rows() -> List<Text> {
  stored_rows().filter(row => row.table.starts_with("ledger")).map(row => "{row.key} {row.value}")
}

fn expect_already_replaced(lab: Lab, id: Str) {
  before = ledger_rows()
  reply = lab.recall(id)
  expect is_refused(reply, 409, "already_replaced")
  expect reply.text_at("message").contains("Recall its replacement")
  expect not before.is_empty() and ledger_rows() == before
}

fn expect_refused_undo(lab: Lab, id: Str, code: Str) {
  before = ledger_rows()
  expect is_refused(lab.undo_recall(id), 409, code)
  expect not before.is_empty() and ledger_rows() == before
}

// A talk that's dated after all that has happened so far, and before all that follows.
fn talk_given_now() -> Text {
  wait(minute)
  at = time.format(Clock.now())
  wait(minute)
  json.object().put("title", "A talk").put("use", "present").put("published_at", at).finish()
}

test "a copy needs everyone's consent to sharing, and to each use that it grants" {
  with_server(() => {
    (lab, cleo) = (open_lab(), sign_up("cleo"))
    veras = lab.record(lab.recruit("vera", [:analyze, :share]))
    walts = lab.record(lab.recruit("walt", [:analyze]))
    dataset = lab.derive([veras])
    expect is_refused(lab.try_share(lab.derive([dataset, walts]), "cleo"), 409, "not_permitted")
    expect is_refused(lab.try_share(dataset, "cleo", [:present]), 409, "not_permitted")

    given = lab.share(dataset, "cleo")
    expect cleo.get("/copies").json_at("items.0.uses") == `["analyze"]`
    expect is_refused(lab.try_share(each(veras, given), "cleo"), 422, "no_such_source")
    expect is_refused(lab.try_derive([given]), 422, "no_such_source")
  })
}

test "giving a copy gets the first refusal that applies" {
  with_server(() => {
    Cast { lab, recordings, .. } = open_cast()
    dataset = lab.derive_separable(recordings, two_rows)
    _ = lab.share(dataset, "cleo")
    expect is_refused(lab.try_share("missing", "nemo", title: "Berg"), 422, "names_someone")
    expect is_refused(lab.try_share("missing", "nemo", title: "t"), 422, "no_such_account")
    expect is_refused(lab.try_share("missing", "cleo", title: "t"), 422, "no_such_source")
    expect lab.try_share(dataset, "cleo", title: "t").status() == 201
  })
}

test "a later withdrawal waits for a copy that the researcher has recalled" {
  with_server(() => {
    (lab, _) = (open_lab(), sign_up("cleo"))
    vera = lab.recruit("vera")
    dataset = lab.derive([lab.record(vera)])
    given = lab.share(dataset, "cleo")
    expect lab.recall(dataset).status() == 404
    expect lab.recall(given).status() == 204
    expect lab.status_of(given) == "suspended"
    expect vera.receipt(vera.withdraw([:analyze])).text_at("outstanding.1.id") == given
  })
}

test "a replaced copy can't be recalled, whatever the status of either copy" {
  with_server(() => {
    Shared { lab, vera, cleo, dataset, cleos, .. } = open_shared(three_rows)
    _ = vera.withdraw()
    second = lab.run(dataset).text_at("copies.0")
    expect_already_replaced(lab, cleos)
    expect_refused_undo(lab, cleos, "not_recalled")
    expect lab.status_of(second) == "active"
    expect lab.as_caller(cleo).recall(cleos).status() == 404

    expect cleo.post("/copies/{cleos}/deletion", "").status() == 204
    expect_already_replaced(lab, cleos)
    expect lab.recall(second).status() == 204
    expect is_refused(cleo.get("/copies/{second}/table"), 409, "not_permitted")
    expect_already_replaced(lab, cleos)
    expect lab.recall(dataset).status() == 404
  })
}

test "an ended copy can be recalled until it's replaced, and then never is" {
  with_server(() => {
    Shared { lab, vera, dataset, cleos, carls, .. } = open_shared(three_rows)
    _ = vera.withdraw()
    expect lab.recall(cleos).status() == 204
    expect lab.recall(carls).status() == 204
    expect lab.run(dataset).json_at("copies") == "[]"
  })
}

test "a deleted copy can be recalled, so that no run replaces it" {
  with_server(() => {
    Cast { lab, vera, cleo, recordings, .. } = open_cast()
    dataset = lab.derive_separable(recordings, two_rows)
    given = lab.share(dataset, "cleo")
    _ = vera.withdraw()
    expect cleo.post("/copies/{given}/deletion", "").status() == 204
    expect_refused_undo(lab, given, "not_recalled")
    expect lab.recall(given).status() == 204
    expect_refused_undo(lab, given, "already_deleted")
    reply = lab.run(dataset)
    expect reply.status() == 201 and reply.json_at("copies") == "[]"
  })
}

test "a collaborator is told the same, whatever keeps their copy from a use" {
  with_server(() => {
    Shared { lab, vera, cleo, dataset, cleos, .. } = open_shared(three_rows)
    (csv, talks) = ("/copies/{cleos}/table", "/copies/{cleos}/publications")
    expect is_unavailable(cleo.post(talks, `{"title":"t","use":"present"}`))
    expect is_unavailable(cleo.post(talks, `{"title":"t","use":"share"}`))
    expect lab.recall(cleos).status() == 204
    expect is_unavailable(cleo.get(csv))
    expect is_unavailable(cleo.post(talks, `{"title":"t","use":"analyze"}`))
    expect lab.undo_recall(cleos).status() == 204
    _ = vera.withdraw([:analyze, :present])
    expect is_unavailable(cleo.get(csv))

    release = lab.post("/datasets/{dataset}/publications", `{"title":"t","use":"share"}`)
    for reply in [lab.download(dataset, :share), release] {
      expect reply.text_at("message") == "Not everyone whose data this is permits that use."
    }
  })
}

test "an undo puts that copy back as it was, and outlasts a kill" {
  with_server(() => {
    Shared { lab, cleo, cleos, carls, .. } = open_shared(three_rows)
    (details, csv) = (cleo.get("/copies/{cleos}"), cleo.get("/copies/{cleos}/table"))
    expect details.status() == 200 and csv.status() == 200
    expect lab.recall(cleos).status() == 204
    expect lab.recall(carls).status() == 204
    expect lab.undo_recall(cleos).status() == 204
    kill()
    start([])

    expect cleo.get("/copies/{cleos}").body == details.body
    expect cleo.get("/copies/{cleos}/table").body == csv.body
    expect lab.status_of(cleos) == "active" and lab.uses_of(cleos) == `["analyze","share"]`
    orders = lab.get("/orders")
    expect orders.int_at("items.size") == 1
    expect orders.text_at("items.0.id") == carls and orders.text_at("items.0.action") == "delete"
    expect is_refused(cleo.post("/copies/{cleos}/deletion", ""), 409, "no_order")
  })
}

test "one undo takes back any number of recalls, and the copy can be recalled again" {
  with_server(() => {
    Shared { lab, cleos, .. } = open_shared(three_rows)
    before = ledger_rows()
    expect_refused_undo(lab, cleos, "not_recalled")
    expect lab.recall(cleos).status() == 204
    expect lab.recall(cleos).status() == 204
    expect lab.undo_recall(cleos).status() == 204 and lab.status_of(cleos) == "active"
    expect_refused_undo(lab, cleos, "not_recalled")

    expect lab.recall(cleos).status() == 204
    orders = lab.get("/orders")
    expect lab.status_of(cleos) == "suspended"
    expect orders.text_at("items.0.id") == cleos and orders.text_at("items.0.action") == "delete"
    expect lab.undo_recall(cleos).status() == 204 and ledger_rows() == before
  })
}

test "a copy whose deletion is confirmed stays deleted" {
  with_server(() => {
    Shared { lab, cleo, cleos, .. } = open_shared(three_rows)
    expect lab.recall(cleos).status() == 204
    expect cleo.post("/copies/{cleos}/deletion", "").status() == 204
    expect_refused_undo(lab, cleos, "already_deleted")
    expect lab.status_of(cleos) == "deleted"
    expect is_refused(cleo.get("/copies/{cleos}/table"), 409, "not_permitted")
  })
}

test "only the researcher undoes a recall, and only of that study's copy" {
  with_server(() => {
    Shared { lab, vera, cleo, dataset, cleos, .. } = open_shared(three_rows)
    expect lab.recall(cleos).status() == 204
    for client in [cleo, vera.client, open_lab("otto").researcher] {
      expect lab.as_caller(client).undo_recall(cleos).status() == 404
    }

    other = Lab { ..lab, study: created(lab.researcher.post("/studies", `{"title":"Other"}`)) }
    expect lab.undo_recall(dataset).status() == 404 and other.undo_recall(cleos).status() == 404
    expect lab.status_of(cleos) == "suspended"
  })
}

test "after an undo, a talk can be dated while the copy was recalled" {
  with_server(() => {
    Shared { lab, vera, carl, carls, .. } = open_shared(three_rows)
    expect lab.recall(carls).status() == 204
    (path, talk) = ("/copies/{carls}/publications", talk_given_now())
    expect is_refused(carl.post(path, talk), 409, "not_permitted")
    expect lab.undo_recall(carls).status() == 204
    id = created(carl.post(path, talk))
    expect vera.receipt(vera.withdraw()).text_at("already_published.0.id") == id
  })
}

test "a run replaces a copy whose recall was undone" {
  with_server(() => {
    Shared { lab, vera, dataset, cleos, carls, .. } = open_shared(three_rows)
    expect lab.recall(cleos).status() == 204
    expect lab.recall(carls).status() == 204
    expect lab.undo_recall(cleos).status() == 204
    _ = vera.withdraw()
    reply = lab.run(dataset)
    expect reply.json_at("left_out") == "[1]" and reply.int_at("copies.size") == 1
    expect lab.get("/items/{reply.text_at("copies.0")}").text_at("holder") == "cleo"
    expect lab.get("/items/{cleos}").json_at("replaced_by") == reply.json_at("copies")
  })
}

test "no undo brings back a copy that a withdrawal waits for, even once it's permitted again" {
  with_server(() => {
    Shared { lab, vera, cleo, cleos, .. } = open_shared(three_rows)
    kept: List<Use> = each([], [:analyze, :present], [:share, :present])
    is_recalled_first = each(true, false)
    if is_recalled_first { expect lab.recall(cleos).status() == 204 }
    withdrawal = vera.withdraw(kept)
    if not is_recalled_first {
      expect_refused_undo(lab, cleos, "not_recalled")
      expect lab.recall(cleos).status() == 204
    }

    expect_refused_undo(lab, cleos, "not_permitted")
    expect vera.choose(Use.all).status() == 200
    expect_refused_undo(lab, cleos, "not_permitted")
    expect is_refused(cleo.get("/copies/{cleos}/table"), 409, "not_permitted")
    expect vera.receipt(withdrawal).json_at("outstanding").contains(cleos)

    expect cleo.post("/copies/{cleos}/deletion", "").status() == 204
    expect_refused_undo(lab, cleos, "already_deleted")
  })
}

test "a withdrawal that doesn't affect a copy doesn't stop its undo" {
  with_server(() => {
    Shared { lab, vera, cleo, cleos, carls, .. } = open_shared(three_rows)
    expect lab.recall(cleos).status() == 204
    expect lab.recall(carls).status() == 204
    _ = (vera.withdraw([:analyze, :share]), lab.recruit("walt").withdraw())
    expect lab.undo_recall(cleos).status() == 204
    expect cleo.get("/copies/{cleos}/table").status() == 200
    expect_refused_undo(lab, carls, "not_permitted")
  })
}

test "a replaced copy stays ended, and its replacement still waits for it after an undo" {
  with_server(() => {
    Shared { lab, vera, cleo, dataset, cleos, .. } = open_shared(three_rows)
    _ = vera.withdraw()
    second = lab.run(dataset).text_at("copies.0")
    expect_already_replaced(lab, cleos)
    expect lab.recall(second).status() == 204
    expect_refused_undo(lab, cleos, "not_recalled")
    expect lab.undo_recall(second).status() == 204
    expect is_refused(cleo.get("/copies/{second}/table"), 409, "delete_first")
  })
}

// With `only: []` there are no faults, and just the order of the server's tasks changes.
test "of an undo and a confirmation that race, exactly one is accepted" {
  with_server(() => {
    Shared { lab, cleo, cleos, .. } = open_shared(three_rows)
    expect lab.recall(cleos).status() == 204
    replies = simulate(only: [], () => tasks.map_index(2, at => {
      if at == 0 { lab.undo_recall(cleos) } else { cleo.post("/copies/{cleos}/deletion", "") }
    }))

    if replies[0].status() == 204 {
      expect is_refused(replies[1], 409, "no_order") and lab.status_of(cleos) == "active"
    } else {
      expect is_refused(replies[0], 409, "already_deleted")
      expect replies[1].status() == 204 and lab.status_of(cleos) == "deleted"
    }
  })
}

test "of a recall and a run that race, either the recall is refused or the copy isn't replaced" {
  with_server(() => {
    Shared { lab, vera, dataset, cleos, .. } = open_shared(three_rows)
    _ = vera.withdraw()
    replies = simulate(only: [], () => tasks.map_index(2, at => {
      if at == 0 { lab.recall(cleos) } else { lab.run(dataset) }
    }))

    is_replaced = lab.get("/items/{cleos}").int_at("replaced_by.size") == 1
    expect replies[0].status() == if is_replaced { 409 } else { 204 }
    expect replies[1].status() == 201
  })
}

test "a withdrawal that races with an undo ends the copy, and waits for it" {
  with_server(() => {
    Shared { lab, vera, cleos, .. } = open_shared(three_rows)
    expect lab.recall(cleos).status() == 204
    replies = simulate(only: [], () => tasks.map_index(2, at => {
      if at == 0 { lab.undo_recall(cleos) } else { vera.choose([]) }
    }))

    expect replies[0].status() == 204 or is_refused(replies[0], 409, "not_permitted")
    expect lab.status_of(cleos) == "suspended"
    expect replies[1].json_at("receipt.outstanding").contains(cleos)
  })
}

// This runs with a crash, a power loss, a full disk or a failed sync, at each write in turn.
test "whatever fails, an undo is saved whole or not at all" {
  with_server(() => {
    Shared { lab, cleos, .. } = open_shared(three_rows)
    as_given = ledger_rows()
    expect lab.recall(cleos).status() == 204
    as_recalled = ledger_rows()
    reply = simulate(() => lab.undo_recall(cleos))

    is_saved = lab.status_of(cleos) == "active"
    if reply.end is :status(204) { expect is_saved }
    expect ledger_rows() == if is_saved { as_given } else { as_recalled }
  })
}
