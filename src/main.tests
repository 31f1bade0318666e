// Tests of the whole server, which find each route by themselves.
import json
import server/access_test { Customer }
import server/request_search
import server/scenarios
import ./scenes { log_in, open_lab, sign_up, with_server }

with scenarios

fn set_up_customer(name: Str) -> Customer {
  (lab, spare) = (open_lab(name), log_in(name))
  volunteer = lab.recruit("{name}-vera")

  // The researcher is their own pilot, so that the first person has something on every route.
  _ = lab.post("/participants", json.object().put("account", name).put("name", "Pilot").finish())
  dataset = lab.derive([lab.record(volunteer)])

  leaver = lab.recruit("{name}-walt")
  recording = lab.record(leaver)
  (merged, spare_merged) =
    (lab.derive([recording, dataset]), lab.derive([recording, dataset], [:analyze, :share]))
  _ = leaver.receipt(leaver.withdraw())
  _ = lab.confirm(recording)
  _ = lab.replace(merged, [dataset])
  _ = lab.get("/rebuilds/{spare_merged}")
  _ = lab.post("/withdrawals", `{"participant":1,"withdraws":["analyze"]}`)
  _ = lab.confirm(dataset, [:share, :present])

  collaborator = sign_up("{name}-cleo")
  recalled = lab.share(dataset, collaborator.name, [:present])
  _ = lab.post("/copies/{recalled}/recall", "")
  _ = collaborator.post("/copies/{recalled}/deletion", "")
  given = lab.share(dataset, collaborator.name, [:share, :present])
  _ = lab.get("/copies/{given}/codes")
  _ = collaborator.get("/copies/{given}")
  _ = lab.upload(dataset, "participant,x\n1,0.5\n")
  _ = lab.download(dataset, :present)
  _ = collaborator.get("/copies/{given}/table")

  talk = json.object().put("title", "{name}'s talk").put("use", "present").finish()
  _ = lab.post("/datasets/{dataset}/publications", talk)
  _ = collaborator.post("/copies/{given}/publications", talk)
  Customer {
    people: [lab.researcher, volunteer.client, leaver.client, collaborator],
    refused: [(volunteer.client, "/studies/:study/*"), (collaborator, "/studies/:study/*")],
    leavers: [(spare, spare.new_request("POST", "/logout", ""))],
  }
}

test "each route keeps one study's people from another's data" {
  set_time_limit(5m)
  access_test.run(with_server, set_up_customer, [
    // A researcher may invite any account. It permits nothing until its owner chooses.
    :shared_input("POST /studies/:study/participants", "account"),
    // Collaborators are at other labs, so a researcher may give a copy to any account.
    :shared_input("POST /studies/:study/copies", "collaborator"),
  ])
}

test "no sequence of requests breaks a rule or gets a 500" (seed: request_search.Seed) {
  set_time_limit(5m)
  request_search.run(with_server, seed, set_up_customer)
}
