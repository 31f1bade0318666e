import json
import tasks
import server/scenarios { kill, start, stored_rows }
import ./scenes {
  created, is_refused, is_shelved, kept_in, Lab, open_shared, samples, Shared, with_server,
}

with scenarios

const without_vera = "participant,x\n2,0.2\n3,0.3\n2,0.6\n"

// Checks a run's reply, and returns the new dataset's id.
fn rebuilt(reply: scenarios.Reply, allowed: [Use], left_out: [Int]) -> Text {
  id = created(reply)
  expect reply.json_at("uses") == json.encode(copy allowed)
  expect reply.json_at("left_out") == json.encode(copy left_out)
  id
}

// Who holds each of a run's new copies.
fn holders(lab: Lab, reply: scenarios.Reply) -> List<Text> {
  List.filled_by(reply.int_at("copies.size"), at => {
    lab.get("/items/{reply.text_at("copies.{at}")}").text_at("holder")
  })
}

test "a run drops the rows of whoever has withdrawn, and accounts for nothing" {
  with_server(() => {
    Shared { lab, vera, recordings, dataset, cleos, carls, .. } = open_shared()
    withdrawal = vera.withdraw()
    expect is_refused(lab.download(dataset, :analyze), 409, "not_permitted")
    orders = lab.get("/orders").body

    reply = lab.run(dataset)
    id = rebuilt(reply, Use.all, [1])
    expect holders(lab, reply) == ["cleo", "carl"]
    details = lab.get("/items/{id}")
    expect details.json_at("sources") == json.encode(copy recordings[1..])
    expect details.text_at("title") == "rita's fixations" and details.json_at("separable") == "true"
    expect lab.download(id, :analyze).body == without_vera
    expect lab.get("/items/{dataset}").json_at("replaced_by") == "[\"{id}\"]"
    expect lab.get("/rebuilds").int_at("items.size") == 0 and lab.run(dataset).status() == 404
    expect not is_shelved(dataset)

    receipt = vera.receipt(withdrawal)
    expect receipt.text_at("status") == "open" and receipt.int_at("outstanding.size") == 4
    for at, item in [recordings[0], dataset, cleos, carls] {
      expect receipt.text_at("outstanding.{at}.id") == item
    }

    expect lab.get("/orders").body == orders
  })
}

test "a run leaves the old dataset and its copies the uses that they still have" {
  with_server(() => {
    Shared { lab, vera, cleo, dataset, cleos, .. } = open_shared()
    _ = vera.withdraw([:analyze, :share])
    expect is_refused(lab.run(dataset, [:share]), 409, "no_rebuild")
    reply = lab.run(dataset)
    _ = rebuilt(reply, Use.all, [1])
    expect holders(lab, reply) == ["carl"]
    expect cleo.get("/copies/{cleos}").json_at("replaced_by") == "[]"
    expect cleo.get("/copies/{cleos}").text_at("status") == "active"
    expect cleo.get("/copies/{cleos}/table").body.lines().size == 1 + 5
    expect lab.download(dataset, :analyze).body == samples
  })
}

test "a run for some uses loses those that someone remaining has withdrawn, and leaves them open" {
  with_server(() => {
    Shared { lab, vera, umar, dataset, carls, .. } = open_shared()
    _ = (vera.withdraw([:analyze, :present]), umar.withdraw([:analyze, :share]))
    first = lab.run(dataset, [:share])
    _ = rebuilt(first, [:analyze, :share], [1])
    expect holders(lab, first) == ["cleo"]
    expect lab.get("/rebuilds").json_at("items.0.uses") == `["present"]`

    second = lab.run(dataset)
    id = rebuilt(second, [:analyze, :present], [2])
    expect holders(lab, second) == [] and lab.get("/items/{carls}").json_at("replaced_by") == "[]"
    expect lab.download(id, :present).body == "participant,x\n1,0.4\n3,0.3\n1,0.1\n"
  })
}

test "a withdrawal counts though the use is permitted again, unless it came before the dataset" {
  with_server(() => {
    Shared { lab, vera, umar, recordings, dataset, .. } = open_shared()
    _ = (vera.withdraw([:share, :present]), vera.choose(Use.all))
    expect lab.get("/rebuilds/{dataset}").json_at("plans.0.leave_out") == "[]"
    reply = lab.run(dataset)
    _ = rebuilt(reply, Use.all, [1])
    expect holders(lab, reply) == ["cleo", "carl"]

    later = lab.derive_separable(recordings)
    _ = (lab.upload(later, samples), umar.withdraw())
    _ = rebuilt(lab.run(later), Use.all, [2])
  })
}

test "when each has withdrawn a different use, their rows are kept for the others" {
  with_server(() => {
    Shared { lab, vera, umar, lena, dataset, .. } = open_shared()
    _ = vera.withdraw([:share, :present])
    _ = umar.withdraw([:analyze, :present])
    _ = lena.withdraw([:analyze, :share])
    before = lab.all_shown(dataset)
    expect is_refused(lab.run(dataset), 409, "nobody_left") and lab.all_shown(dataset) == before

    first = lab.run(dataset, [:analyze])
    for_analysis = rebuilt(first, [:analyze], [1])
    _ = lena.withdraw()
    expect kept_in(dataset) == [1, 2] and kept_in(for_analysis) == [2]
    expect not stored_rows().any(row => row.value.contains(",0.3"))

    second = lab.run(dataset, [:share])
    id = rebuilt(second, [:share, :present], [2, 3])
    expect holders(lab, first) == [] and holders(lab, second) == []
    expect lab.download(id, :share).body == "participant,x\n1,0.4\n1,0.1\n"
  })
}

test "a run gets the first refusal that applies, and changes nothing" {
  with_server(() => {
    Shared { lab, vera, umar, lena, cleo, recordings, dataset, cleos, .. } = open_shared()
    (pooled, bare) = (lab.derive(recordings), lab.derive_separable([dataset]))
    expect is_refused(lab.run(pooled, []), 404, "not_found")
    _ = vera.withdraw()

    before = lab.all_shown(dataset)
    expect is_refused(lab.as_caller(cleo).run(dataset), 404, "not_found")
    for id in [recordings[0], cleos, "missing"] { expect is_refused(lab.run(id), 404, "not_found") }
    expect is_refused(lab.run(pooled), 422, "not_separable")
    expect is_refused(lab.run(pooled, []), 422, "not_separable")
    expect is_refused(lab.run(bare, []), 409, "no_rebuild")
    expect is_refused(lab.run(bare), 404, "no_table")
    expect lab.all_shown(dataset) == before

    // Nobody permits talks now, so that use isn't listed.
    _ = (umar.withdraw([:analyze]), lena.withdraw([:share]))
    expect is_refused(lab.run(bare, [:analyze, :present]), 409, "no_rebuild")
    expect is_refused(lab.run(bare), 409, "nobody_left")
  })
}

test "a rebuilt table isn't checked again, and may have no rows" {
  (csv, expected) = each(
    ("participant,trial\n1,7\n", "participant,trial\n"),
    ("participant,participant_2\n1,7\n2,2\n", "participant,participant_2\n2,2\n"),
  )
  with_server(() => {
    Shared { lab, vera, dataset, .. } = open_shared(csv)
    _ = (vera.withdraw(), lab.recruit("tom", full_name: "Tom Trial"))
    expect lab.download(created(lab.run(dataset)), :analyze).body == expected
  })
}

test "kept rows and a recall outlast a kill, and the recalled copy isn't replaced" {
  with_server(() => {
    Shared { lab, vera, umar, dataset, carls, .. } = open_shared()
    _ = vera.withdraw()
    expect lab.confirm(dataset).status() == 204
    expect lab.recall(carls).status() == 204
    kill()
    start([])
    _ = umar.withdraw()

    if each(false, true) {
      expect lab.waive(dataset).status() == 204
      expect lab.run(dataset).status() == 404 and not is_shelved(dataset)
    } else {
      reply = lab.run(dataset)
      id = rebuilt(reply, Use.all, [1, 2])
      expect lab.download(id, :analyze).body == "participant,x\n3,0.3\n"
      expect holders(lab, reply) == ["cleo"]
    }
  })
}

test "a copy is replaced once, even if it's been deleted, and not if it was recalled earlier" {
  with_server(() => {
    Shared { lab, vera, umar, carl, dataset, cleos, carls, .. } = open_shared()
    expect lab.recall(cleos).status() == 204
    _ = vera.withdraw([:analyze, :share])
    expect carl.post("/copies/{carls}/deletion", "").status() == 204
    reply = lab.run(dataset)
    expect holders(lab, reply) == ["carl"]

    given = reply.text_at("copies.0")
    details = carl.get("/copies/{given}")
    expect details.text_at("title") == "Gaze table" and details.int_at("participants.size") == 2
    expect details.json_at("uses") == `["analyze","present"]`
    expect lab.get("/items/{given}").text_at("sources.0") == created(reply)

    _ = vera.withdraw([:share])
    _ = umar.withdraw([:share, :present])
    again = lab.run(dataset)
    _ = rebuilt(again, Use.all, [1, 2])
    expect holders(lab, again) == []
    expect lab.get("/items/{carls}").json_at("replaced_by") == "[\"{given}\"]"
    expect carl.get("/copies").json_at("items.0.replaced_by") == "[\"{given}\"]"
  })
}

test "a new copy's table waits until every copy that it replaces is deleted" {
  with_server(() => {
    Shared { lab, vera, umar, cleo, carl, dataset, cleos, carls, .. } = open_shared()
    _ = vera.withdraw()
    first = lab.run(dataset)
    (cleos_second, carls_second) = (first.text_at("copies.0"), first.text_at("copies.1"))
    details = cleo.get("/copies/{cleos}")
    expect details.text_at("status") == "suspended"
    expect details.json_at("replaced_by") == "[\"{cleos_second}\"]"
    expect is_refused(cleo.get("/copies/{cleos_second}/table"), 409, "delete_first")

    expect cleo.post("/copies/{cleos}/deletion", "").status() == 204
    pairs = lab.get("/copies/{cleos}/codes")
    (umars, lenas) = (pairs.text_at("codes.1.code"), pairs.text_at("codes.2.code"))
    rows = ["{umars},0.2\n{umars},0.6\n", "{lenas},0.3\n"].sorted()
    expect cleo.get("/copies/{cleos_second}/table").body == "participant,x\n{rows.join("")}"

    _ = umar.withdraw()
    expect is_refused(carl.get("/copies/{carls_second}/table"), 409, "not_permitted")
    second = lab.run(created(first))
    _ = rebuilt(second, Use.all, [2])
    expect holders(lab, second) == ["cleo", "carl"]

    carls_third = second.text_at("copies.1")
    earlier = [carls_second, carls]
    for at in each([0, 1], [1, 0]) {
      expect is_refused(carl.get("/copies/{carls_third}/table"), 409, "delete_first")
      expect carl.post("/copies/{earlier[at]}/deletion", "").status() == 204
    }

    code = lab.get("/copies/{carls}/codes").text_at("codes.2.code")
    expect carl.get("/copies/{carls_third}/table").body == "participant,x\n{code},0.3\n"
  })
}

// With `only: []` there are no faults, and just the order of the server's tasks changes.
test "of two runs that race with a withdrawal, one is saved, and it keeps no withdrawn row" {
  with_server(() => {
    Shared { lab, vera, umar, dataset, .. } = open_shared()
    _ = vera.withdraw()
    replies = simulate(only: [], () => tasks.map_index(3, at => {
      if at == 2 { umar.choose([]) } else { lab.run(dataset) }
    }))

    runs = replies[..2].sorted_by(reply => reply.status())
    id = created(runs[0])
    expect runs[1].status() == 404 and kept_in(id) == [3] and not is_shelved(dataset)
    is_left_out = runs[0].json_at("left_out") == "[1,2]"
    for item in [id, runs[0].text_at("copies.0"), runs[0].text_at("copies.1")] {
      expect replies[2].contains(item) == not is_left_out
      expect lab.status_of(item) == if is_left_out { "active" } else { "suspended" }
    }
  })
}

// This runs with a crash, a power loss, a full disk or a failed sync, at each write in turn.
test "whatever fails, a run is saved whole or not at all" {
  with_server(() => {
    Shared { lab, vera, carl, dataset, .. } = open_shared()
    _ = vera.withdraw()
    reply = simulate(() => lab.run(dataset))

    is_saved = lab.get("/rebuilds").int_at("items.size") == 0
    if reply.end is :status(201) { expect is_saved }
    expect lab.get("/items").int_at("items.size") == if is_saved { 9 } else { 6 }
    expect lab.run(dataset).status() == if is_saved { 404 } else { 201 }
    id = lab.get("/items/{dataset}").text_at("replaced_by.0")
    expect lab.download(id, :analyze).body == without_vera
    expect carl.get("/copies").int_at("items.size") == 2
  })
}
