import server/scenarios { day, hour, move_clock, wait }
import ./scenes { Cast, is_refused, open_cast, open_lab, sign_up, two_rows, with_server }

with scenarios

const talk = `{"title":"Where we look","use":"present"}`

fn talk_on(date: Str) -> Text {
  json.object()
    .put("title", "Poster")
    .put("use", "present")
    .put("published_at", "{date}T12:00:00Z")
    .finish()
}

test "a receipt lists what was published from the volunteer's data before the withdrawal" {
  with_server(() => {
    (lab, cleo) = (open_lab(), sign_up("cleo"))
    vera = lab.recruit("vera")
    (veras, walts) = (lab.record(vera), lab.record(lab.recruit("walt")))
    (summary, walts_only) = (lab.derive([lab.derive([veras, walts])]), lab.derive([walts]))
    given = lab.share(summary, "cleo")
    paper = `{"title":"A replication","use":"analyze"}`
    expect lab.post("/datasets/{summary}/publications", talk).status() == 201
    expect lab.post("/datasets/{walts_only}/publications", talk).status() == 201
    expect cleo.post("/copies/{given}/publications", paper).status() == 201

    id = vera.withdraw([:analyze, :share])
    expect lab.post("/datasets/{summary}/publications", paper).status() == 201
    receipt = vera.receipt(id)
    expect receipt.int_at("already_published.size") == 2
    expect receipt.text_at("already_published.0.title") == "Where we look"
    expect receipt.text_at("already_published.1.by") == "cleo"
    expect lab.get("/publications").int_at("items.size") == 4
  })
}

test "a collaborator publishes only for the uses that they were granted" {
  with_server(() => {
    (lab, cleo) = (open_lab(), sign_up("cleo"))
    given = lab.share(lab.derive([lab.record(lab.recruit("vera"))]), "cleo")
    body = each(talk, talk_on("2027-01-01"), `{"title":"Open data","use":"share"}`)
    expect is_refused(cleo.post("/copies/{given}/publications", body), 409, "not_permitted")
  })
}

test "after a withdrawal, only a talk that was given before it can be registered" {
  with_server(() => {
    lab = open_lab()
    vera = lab.recruit("vera")
    path = "/datasets/{lab.derive([lab.record(vera)])}/publications"
    wait(day)
    id = vera.withdraw()  // on the morning of 2 March
    wait(day)

    expect is_refused(lab.post(path, each(talk, talk_on("2027-03-02"))), 409, "not_permitted")
    expect is_refused(lab.post(path, talk_on("2027-03-09")), 400, "in_the_future")
    expect lab.post(path, talk_on("2027-03-01")).status() == 201
    expect vera.receipt(id).text_at("already_published.0.title") == "Poster"
  })
}

test "a clock that's set back neither hides a talk nor allows one" {
  with_server(() => {
    lab = open_lab()
    vera = lab.recruit("vera")
    path = "/datasets/{lab.derive([lab.record(vera)])}/publications"
    expect lab.post(path, talk).status() == 201
    move_clock(-hour)
    expect vera.receipt(vera.withdraw()).int_at("already_published.size") == 1
    move_clock(-hour)
    expect is_refused(lab.post(path, talk), 409, "not_permitted")
  })
}

test "a collaborator who has lost their copy can't use up the study's publications" {
  with_server(() => {
    (lab, cleo, dave) = (open_lab(), sign_up("cleo"), sign_up("dave"))
    vera = lab.recruit("vera")
    dataset = lab.derive([lab.record(vera)])
    cleos = [lab.share(dataset, "cleo", [:present]), lab.share(dataset, "cleo", [:present])]
    daves = lab.share(dataset, "dave", [:present])
    expect lab.recall(cleos[0]).status() == 204
    for _ in 0..100 {
      expect cleo.post("/copies/{cleos[0]}/publications", talk_on("2027-01-01")).status() == 201
    }

    for id in cleos {
      reply = cleo.post("/copies/{id}/publications", talk_on("2027-01-01"))
      expect is_refused(reply, 409, "over_quota")
    }

    // Dave has a share of his own, and the researcher may use all that's left.
    expect dave.post("/copies/{daves}/publications", talk).status() == 201
    for _ in 0..101 {
      expect lab.post("/datasets/{dataset}/publications", talk).status() == 201
    }

    expect vera.receipt(vera.withdraw()).int_at("already_published.size") == 202
  })
}

test "publications are listed in order, and their titles aren't screened" {
  with_server(() => {
    Cast { lab, umar, cleo, recordings, .. } = open_cast()
    dataset = lab.derive_separable(recordings, two_rows)
    given = lab.share(dataset, "cleo")
    (ritas, cleos) = (`{"title":"Talk","use":"present"}`, `{"title":"Berg et al.","use":"analyze"}`)
    expect lab.post("/datasets/{dataset}/publications", ritas).status() == 201
    expect cleo.post("/copies/{given}/publications", cleos).status() == 201

    (listed, receipt) = (lab.get("/publications"), umar.receipt(umar.withdraw()))
    expect listed.int_at("items.size") == 2 and receipt.int_at("already_published.size") == 2
    for at, (title, item, by) in [("Talk", dataset, "rita"), ("Berg et al.", given, "cleo")] {
      expect listed.text_at("items.{at}.item") == item and listed.text_at("items.{at}.by") == by
      expect listed.text_at("items.{at}.title") == title
      expect receipt.text_at("already_published.{at}.title") == title
    }
  })
}
