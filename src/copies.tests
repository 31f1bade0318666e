// A collaborator's copies. Giving and recalling are in sharing.tests, and names in screening.tests.
import server/scenarios { kill, start }
import ./scenes {
  Cast, created, is_refused, Lab, open_cast, open_lab, sign_up, two_rows, with_server,
}

with scenarios

test "each collaborator has codes of their own, which last" {
  with_server(() => {
    (lab, cleo, dave) = (open_lab(), sign_up("cleo"), sign_up("dave"))
    dataset = lab.derive([lab.record(lab.recruit("vera"))])
    (cleos, daves) = (lab.share(dataset, "cleo"), lab.share(dataset, "dave"))
    shown = cleo.get("/copies/{cleos}")
    code = shown.text_at("participants.0")
    expect code != dave.get("/copies/{daves}").text_at("participants.0")
    expect lab.get("/copies/{cleos}/codes").text_at("codes.0.code") == code
    for hidden in ["vera", "Lindqvist", lab.study, dataset] { expect not shown.contains(hidden) }
    expect dave.get("/copies/{cleos}").status() == 404

    kill()
    start([])
    expect cleo.get("/copies/{lab.share(dataset, "cleo")}").text_at("participants.0") == code
  })
}

test "a withdrawal stays open until each collaborator confirms their own deletion" {
  with_server(() => {
    (lab, cleo, dave) = (open_lab(), sign_up("cleo"), sign_up("dave"))
    vera = lab.recruit("vera")
    cleaned = lab.derive([lab.record(vera)])
    dataset = lab.derive([cleaned])
    (cleos, daves) = (lab.share(dataset, "cleo"), lab.share(dataset, "dave"))
    expect is_refused(cleo.post("/copies/{cleos}/deletion", ""), 409, "no_order")

    id = vera.withdraw([:analyze, :present])
    expect cleo.get("/copies/{cleos}").text_at("status") == "suspended"
    for own in [cleaned, dataset] {
      expect lab.confirm(own, [:analyze, :present]).status() == 204
    }

    expect cleo.post("/copies/{cleos}/deletion", "").status() == 204
    expect cleo.post("/copies/{daves}/deletion", "").status() == 404
    expect is_refused(lab.confirm(daves), 403, "not_holder")
    expect vera.receipt(id).text_at("status") == "open"
    expect vera.receipt(id).text_at("outstanding.0.holder") == "dave"

    expect dave.post("/copies/{daves}/deletion", "").status() == 204
    expect vera.receipt(id).text_at("status") == "complete"
  })
}

test "withdrawing from talks ends only the copies that could be shown in one" {
  with_server(() => {
    (lab, _) = (open_lab(), sign_up("cleo"))
    vera = lab.recruit("vera")
    dataset = lab.derive([lab.record(vera)])
    (for_analysis, for_both) =
      (lab.share(dataset, "cleo"), lab.share(dataset, "cleo", [:analyze, :present]))
    _ = vera.withdraw([:analyze, :share])
    expect lab.status_of(for_analysis) == "active" and lab.status_of(for_both) == "suspended"
  })
}

test "another lab sees neither a study's copies nor its tables" {
  with_server(() => {
    (lab, _, otto) = (open_lab(), sign_up("cleo"), open_lab("otto").researcher)
    dataset = lab.derive([lab.record(lab.recruit("vera"))])
    _ = lab.upload(dataset, "participant,x\n1,0.5\n")
    given = lab.share(dataset, "cleo")
    expect otto.get("/copies").int_at("items.size") == 0
    expect otto.get("/copies/{given}/table").status() == 404
    expect otto.get("/studies/{lab.study}/datasets/{dataset}/table?use=analyze").status() == 404
  })
}

test "copies from many studies are each listed once, in order, whatever the page's size" {
  with_server(() => {
    (first, cleo) = (open_lab(), sign_up("cleo"))
    var datasets = List<(Lab, Text)>()
    for at in 0..7 {
      lab = Lab { ..first, study: created(first.researcher.post("/studies", `{"title":"A"}`)) }
      datasets.push((lab, lab.derive([lab.record(lab.recruit("vera{at}"))])))
    }

    given = [0, 1, 0, 2, 3, 4, 1, 5, 6, 0].map(at => datasets[at].0.share(datasets[at].1, "cleo"))
    (limit, sizes) = each((200, "[7,3]"), (7, "[7,3]"), (4, "[4,4,2]"))
    var listed = List<Text>(), page_sizes = List<Int>(), from = ""
    loop {
      page = cleo.get("/copies?limit={limit}&from={from}")
      page_sizes.push(page.int_at("items.size"))
      for at in 0..page.int_at("items.size") { listed.push(page.text_at("items.{at}.id")) }
      if page.json_at("next") == "null" { break }
      from = page.text_at("next")
    }

    expect listed == given and json.encode(page_sizes) == sizes
  })
}

test "codes give away neither a participant's number nor their place in another study" {
  with_server(() => {
    (lab, other, cleo) = (open_lab(), open_lab("otto"), sign_up("cleo"))
    recordings = List.filled_by(8, at => lab.record(lab.recruit("vera{at}")))
    shown = cleo.get("/copies/{lab.share(lab.derive(recordings), "cleo")}")
    listed = List.filled_by(8, at => shown.text_at("participants.{at}"))
    expect listed.is_sorted()

    elsewhere = other.share(other.derive([other.record(other.recruit("walt"))]), "cleo")
    expect not listed.has(cleo.get("/copies/{elsewhere}").text_at("participants.0"))
  })
}

test "withdrawing from sharing orders a copy's deletion, and hides its codes from its holder" {
  with_server(() => {
    Cast { lab, vera, cleo, recordings, .. } = open_cast()
    dataset = lab.derive_separable(recordings, two_rows)
    given = lab.share(dataset, "cleo")
    pairs = lab.get("/copies/{given}/codes")
    expect pairs.int_at("codes.size") == 3
    _ = vera.withdraw([:analyze, :present])

    orders = lab.get("/orders")
    expect orders.int_at("items.size") == 2
    for at, (id, kind, holder, action, stops, keeps) in [
      (dataset, "dataset", "rita", "restrict", `["share"]`, `["analyze","present"]`),
      (given, "copy", "cleo", "delete", `["analyze","share"]`, "[]"),
    ] {
      expect orders.text_at("items.{at}.id") == id and orders.text_at("items.{at}.kind") == kind
      expect orders.text_at("items.{at}.holder") == holder
      expect orders.text_at("items.{at}.action") == action
      expect orders.json_at("items.{at}.stops") == stops
      expect orders.json_at("items.{at}.keeps") == keeps
    }

    if each(false, true) {
      expect cleo.post("/copies/{given}/deletion", "").status() == 204
    }

    shown = cleo.get("/copies/{given}")
    expect shown.json_at("uses") == "[]" and not shown.contains("participants")
    expect lab.get("/copies/{given}/codes").body == pairs.body
  })
}
