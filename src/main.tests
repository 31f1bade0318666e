// Tests of the whole server: who may use each route, races, failures and secrets.
import json
import tasks
import server/access_test { Customer }
import server/request_search
import server/scenarios
import server/two_worlds
import ./scenes { created, log_in, open_lab, sign_up, Volunteer, with_server }

with scenarios

fn set_up_customer(name: Str) -> Customer {
  (lab, spare) = (open_lab(name), log_in(name))
  volunteer = lab.recruit("{name}-vera", full_name: "Vera")

  // The researcher is their own pilot, so that the first person has something on every route.
  _ = lab.post("/participants", json.object().put("account", name).put("name", "Pilot").finish())
  pilot = Volunteer { client: lab.researcher, study: lab.study, participant: 2 }
  _ = (pilot.choose([:analyze]), pilot.withdraw())
  dataset = lab.derive([lab.record(volunteer)])
  for_talks = lab.derive([dataset], [:analyze, :present])

  leaver = lab.recruit("{name}-walt", full_name: "Walt")
  recording = lab.record(leaver)
  (merged, spare_merged) =
    (lab.derive([recording, dataset]), lab.derive([recording, dataset], [:analyze, :share]))
  _ = lab.post("/withdrawals", `{"participant":3,"withdraws":["analyze","share"]}`)
  _ = leaver.receipt(leaver.withdraw())
  _ = lab.confirm(recording)
  _ = lab.get("/rebuilds/{spare_merged}")
  _ = lab.post("/withdrawals", `{"participant":1,"withdraws":["analyze"]}`)
  _ = lab.confirm(dataset, [:share, :present])
  _ = lab.confirm(for_talks, [:present])

  collaborator = sign_up("{name}-cleo")
  recalled = lab.share(dataset, collaborator.name, [:present])
  expect lab.recall(recalled).status() == 204
  _ = collaborator.post("/copies/{recalled}/deletion", "")

  // The pilot's account name would be refused in a copy's title or a column, if it stood alone.
  given =
    created(lab.try_share(dataset, collaborator.name, [:share, :present], title: "{name}s gaze"))
  _ = lab.get("/copies/{given}/codes")
  _ = collaborator.get("/copies/{given}")
  expect lab.upload(dataset, "participant,{name}s\n1,0.5\n").status() == 204
  _ = lab.download(dataset, :present)
  _ = collaborator.get("/copies/{given}/table")

  talk = json.object().put("title", "{name}'s talk").put("use", "present").finish()
  _ = lab.post("/datasets/{dataset}/publications", talk)
  _ = collaborator.post("/copies/{given}/publications", talk)
  late = `{"title":"Poster","use":"present","published_at":"2027-01-01T00:00:00Z"}`
  _ = collaborator.post("/copies/{given}/publications", late)
  _ = lab.post("/datasets/{dataset}/publications", late)
  _ = created(lab.try_share(dataset, name, [:present], title: "{name}s own"))
  _ = lab.replace(merged, [dataset])

  _ = pilot.choose([:share, :present])
  separable = lab.derive_separable([lab.record(volunteer), lab.record(pilot)])
  expect lab.upload(separable, "participant,{name}s\n1,0.5\n2,0.25\n").status() == 204
  _ = pilot.withdraw([:share])
  _ = created(lab.run(separable, [:present]))
  expect lab.recall(given).status() == 204
  expect lab.undo_recall(given).status() == 204
  Customer {
    people: [lab.researcher, volunteer.client, leaver.client, collaborator],
    refused: [(volunteer.client, "/studies/:study/*"), (collaborator, "/studies/:study/*")],
    leavers: [(spare, spare.new_request("POST", "/logout", ""))],
  }
}

test "each route keeps one study's people from another's data" {
  set_time_limit(5m)
  access_test.run(with_server, set_up_customer, [
    // A researcher may invite any account. It permits nothing until its owner chooses.
    :shared_input("POST /studies/:study/participants", "account"),
    // Collaborators are at other labs, so a researcher may give a copy to any account.
    :shared_input("POST /studies/:study/copies", "collaborator"),
  ])
}

test "no sequence of requests breaks a rule or gets a 500" (seed: request_search.Seed) {
  set_time_limit(5m)
  request_search.run(with_server, seed, set_up_customer)
}

// With `only: []` there are no faults, and just the order of the server's tasks changes.
test "a dataset or a copy that races with a withdrawal is refused, or is on its receipt" {
  with_server(() => {
    (lab, _) = (open_lab(), sign_up("cleo"))
    (vera, walt) = (lab.recruit("vera"), lab.recruit("walt"))
    dataset = lab.derive([lab.record(vera), lab.record(walt)])
    replies = simulate(only: [], () => tasks.map_index(4, at => match at {
      0 => lab.try_derive([dataset])
      1 => lab.try_share(dataset, "cleo")
      2 => walt.choose([:analyze, :share])
      else => vera.choose([])
    }))

    receipt = vera.receipt(replies[3].text_at("receipt.id"))
    for reply in replies[..2] {
      if reply.status() == 409 { continue }
      id = created(reply)
      expect receipt.contains(id) and lab.status_of(id) == "suspended"
    }
  })
}

// This runs with a crash, a power loss, a full disk or a failed sync, at each write in turn.
test "whatever fails, a withdrawal is saved whole or not at all, and a retry makes no second one" {
  with_server(() => {
    (lab, cleo) = (open_lab(), sign_up("cleo"))
    vera = lab.recruit("vera")
    dataset = lab.derive([lab.record(vera)])
    _ = lab.upload(dataset, "participant,x\n1,0.5\n")
    given = lab.share(dataset, "cleo")
    reply = simulate(() => vera.choose([]))

    receipts_path = "/consents/{lab.study}/receipts"
    is_saved = vera.client.get(receipts_path).int_at("items.size") == 1
    if reply.end is :status(200) { expect is_saved }
    expect (vera.client.get("/consents").json_at("items.0.uses") == "[]") == is_saved
    expect lab.get("/orders").int_at("items.size") == if is_saved { 3 } else { 0 }
    expect cleo.get("/copies/{given}/table").status() == if is_saved { 409 } else { 200 }

    expect vera.choose([]).status() == 200
    expect vera.client.get(receipts_path).int_at("items.size") == 1
  })
}

// This runs in two worlds, in which the volunteer has different names. The collaborator then tries
// every route, and the test fails if they're sent anything different.
test "a collaborator can't learn a participant's name" {
  set_time_limit(5m)
  two_worlds.run(with_server, worlds => {
    (lab, cleo) = (open_lab(), sign_up("cleo"))
    vera = Volunteer { client: sign_up("vera"), study: lab.study, participant: 1 }
    _ = worlds.secretly_either(
      owner: lab.researcher,
      outsiders: [cleo],
      () => lab.post("/participants", `{"account":"vera","name":"Berg"}`),
      () => lab.post("/participants", `{"account":"vera","name":"Holm"}`),
    )

    _ = vera.choose([:analyze, :share])
    dataset = lab.derive([lab.record(vera)])
    _ = lab.upload(dataset, "participant\n1\n")
    _ = lab.share(dataset, "cleo")

    // The test can't make these up. Each id in the scene adds much to its time, so there are few.
    ordered = lab.share(dataset, "cleo")
    expect lab.recall(ordered).status() == 204
    expect cleo.post("/copies/{ordered}/deletion", "").status() == 204
    as_cleo = lab.as_caller(cleo)
    expect as_cleo.post("/withdrawals", `{"participant":1,"withdraws":["share"]}`).status() == 404
    expect as_cleo.confirm(dataset).status() == 404
    expect as_cleo.waive(dataset).status() == 404
    expect as_cleo.run(dataset).status() == 404
  })
}
