import server/scenarios { kill, start }
import ./scenes { Cast, created, is_refused, Lab, open_cast, open_lab, sign_up, with_server }

with scenarios

test "a copy needs everyone's consent to sharing, and to each use that it grants" {
  with_server(() => {
    (lab, cleo) = (open_lab(), sign_up("cleo"))
    veras = lab.record(lab.recruit("vera", [:analyze, :share]))
    walts = lab.record(lab.recruit("walt", [:analyze]))
    dataset = lab.derive([veras])
    expect is_refused(lab.try_share(lab.derive([dataset, walts]), "cleo"), 409, "not_permitted")
    expect is_refused(lab.try_share(dataset, "cleo", [:present]), 409, "not_permitted")

    given = lab.share(dataset, "cleo")
    expect cleo.get("/copies").json_at("items.0.uses") == `["analyze"]`
    expect is_refused(lab.try_share(each(veras, given), "cleo"), 422, "no_such_source")
    expect is_refused(lab.try_derive([given]), 422, "no_such_source")
  })
}

test "each collaborator has codes of their own, which last" {
  with_server(() => {
    (lab, cleo, dave) = (open_lab(), sign_up("cleo"), sign_up("dave"))
    dataset = lab.derive([lab.record(lab.recruit("vera"))])
    (cleos, daves) = (lab.share(dataset, "cleo"), lab.share(dataset, "dave"))
    shown = cleo.get("/copies/{cleos}")
    code = shown.text_at("participants.0")
    expect code != dave.get("/copies/{daves}").text_at("participants.0")
    expect lab.get("/copies/{cleos}/codes").text_at("codes.0.code") == code
    for hidden in ["vera", "Lindqvist", lab.study, dataset] { expect not shown.contains(hidden) }
    expect dave.get("/copies/{cleos}").status() == 404

    kill()
    start([])
    expect cleo.get("/copies/{lab.share(dataset, "cleo")}").text_at("participants.0") == code
  })
}

test "a withdrawal stays open until each collaborator confirms their own deletion" {
  with_server(() => {
    (lab, cleo, dave) = (open_lab(), sign_up("cleo"), sign_up("dave"))
    vera = lab.recruit("vera")
    cleaned = lab.derive([lab.record(vera)])
    dataset = lab.derive([cleaned])
    (cleos, daves) = (lab.share(dataset, "cleo"), lab.share(dataset, "dave"))
    expect is_refused(cleo.post("/copies/{cleos}/deletion", ""), 409, "no_order")

    id = vera.withdraw([:analyze, :present])
    expect cleo.get("/copies/{cleos}").text_at("status") == "suspended"
    for own in [cleaned, dataset] {
      expect lab.confirm(own, [:analyze, :present]).status() == 204
    }

    expect cleo.post("/copies/{cleos}/deletion", "").status() == 204
    expect cleo.post("/copies/{daves}/deletion", "").status() == 404
    expect is_refused(lab.confirm(daves), 403, "not_holder")
    expect vera.receipt(id).text_at("status") == "open"
    expect vera.receipt(id).text_at("outstanding.0.holder") == "dave"

    expect dave.post("/copies/{daves}/deletion", "").status() == 204
    expect vera.receipt(id).text_at("status") == "complete"
  })
}

test "withdrawing from talks recalls only the copies that could be shown in one" {
  with_server(() => {
    (lab, _) = (open_lab(), sign_up("cleo"))
    vera = lab.recruit("vera")
    dataset = lab.derive([lab.record(vera)])
    (for_analysis, for_both) =
      (lab.share(dataset, "cleo"), lab.share(dataset, "cleo", [:analyze, :present]))
    _ = vera.withdraw([:analyze, :share])
    expect lab.status_of(for_analysis) == "active" and lab.status_of(for_both) == "suspended"
  })
}

test "a later withdrawal waits for a copy that the researcher has recalled" {
  with_server(() => {
    (lab, _) = (open_lab(), sign_up("cleo"))
    vera = lab.recruit("vera")
    dataset = lab.derive([lab.record(vera)])
    given = lab.share(dataset, "cleo")
    expect lab.recall(dataset).status() == 404
    expect lab.recall(given).status() == 204
    expect lab.status_of(given) == "suspended"
    expect vera.receipt(vera.withdraw([:analyze])).text_at("outstanding.1.id") == given
  })
}

test "a copy's title can't name a participant, even one who isn't in it" {
  with_server(() => {
    (lab, _) = (open_lab(), sign_up("cleo"))
    dataset = lab.derive([lab.record(lab.recruit("vera"))])
    _ = lab.recruit("walt")
    reply = lab.try_share(
      dataset,
      "cleo",
      title: each("Vera's gaze", "all but WALT", "VeraLindqvist gaze"),
    )
    expect is_refused(reply, 422, "names_someone")
  })
}

test "a title or a column that names someone who's enrolled later is withheld from then on" {
  with_server(() => {
    (lab, other, cleo) = (open_lab(), open_lab("otto"), sign_up("cleo"))
    dataset = lab.derive([lab.record(lab.recruit("vera"))])
    elsewhere = other.derive([other.record(other.recruit("walt"))])
    expect lab.upload(dataset, "participant,x,Kim\n,1,2\n").status() == 204
    given = created(lab.try_share(dataset, "cleo", title: "Anna Kim's pilot"))
    _ = created(other.try_share(elsewhere, "cleo", title: "Kim's method"))
    _ = lab.share(dataset, "cleo")
    expect cleo.get("/copies/{given}").text_at("title") == "Anna Kim's pilot"

    _ = sign_up("anna")
    expect lab.post("/participants", `{"account":"anna","name":"Anna Kim"}`).status() == 201
    expect cleo.get("/copies/{given}").text_at("title") == "(withheld)"
    expect cleo.get("/copies/{given}/table").body == "participant,x,withheld_3\n,1,2\n"

    // Otto's study has no Kim, and Rita still sees what she wrote.
    listed = cleo.get("/copies")
    for at, title in ["(withheld)", "Kim's method", "Gaze table"] {
      expect listed.text_at("items.{at}.title") == title
    }

    expect lab.get("/items/{given}").text_at("title") == "Anna Kim's pilot"
    expect lab.download(dataset, :analyze).body == "participant,x,Kim\n,1,2\n"
  })
}

test "another lab sees neither a study's copies nor its tables" {
  with_server(() => {
    (lab, _, otto) = (open_lab(), sign_up("cleo"), open_lab("otto").researcher)
    dataset = lab.derive([lab.record(lab.recruit("vera"))])
    _ = lab.upload(dataset, "participant,x\n1,0.5\n")
    given = lab.share(dataset, "cleo")
    expect otto.get("/copies").int_at("items.size") == 0
    expect otto.get("/copies/{given}/table").status() == 404
    expect otto.get("/studies/{lab.study}/datasets/{dataset}/table?use=analyze").status() == 404
  })
}

test "copies from many studies are each listed once, in order, whatever the page's size" {
  with_server(() => {
    (first, cleo) = (open_lab(), sign_up("cleo"))
    var datasets = List<(Lab, Text)>()
    for at in 0..7 {
      lab = Lab { ..first, study: created(first.researcher.post("/studies", `{"title":"A"}`)) }
      datasets.push((lab, lab.derive([lab.record(lab.recruit("vera{at}"))])))
    }

    given = [0, 1, 0, 2, 3, 4, 1, 5, 6, 0].map(at => datasets[at].0.share(datasets[at].1, "cleo"))
    (limit, sizes) = each((200, "[7,3]"), (7, "[7,3]"), (4, "[4,4,2]"))
    var listed = List<Text>(), page_sizes = List<Int>(), from = ""
    loop {
      page = cleo.get("/copies?limit={limit}&from={from}")
      page_sizes.push(page.int_at("items.size"))
      for at in 0..page.int_at("items.size") { listed.push(page.text_at("items.{at}.id")) }
      if page.json_at("next") == "null" { break }
      from = page.text_at("next")
    }

    expect listed == given and json.encode(page_sizes) == sizes
  })
}

test "codes give away neither a participant's number nor their place in another study" {
  with_server(() => {
    (lab, other, cleo) = (open_lab(), open_lab("otto"), sign_up("cleo"))
    recordings = List.filled_by(8, at => lab.record(lab.recruit("vera{at}")))
    shown = cleo.get("/copies/{lab.share(lab.derive(recordings), "cleo")}")
    listed = List.filled_by(8, at => shown.text_at("participants.{at}"))
    expect listed.is_sorted()

    elsewhere = other.share(other.derive([other.record(other.recruit("walt"))]), "cleo")
    expect not listed.has(cleo.get("/copies/{elsewhere}").text_at("participants.0"))
  })
}

test "a title or a column is refused if it has a participant's whole account name" {
  with_server(() => {
    Cast { lab, cleo, recordings, .. } = open_cast()
    dataset = lab.derive(recordings)
    _ = lab.recruit("p04", full_name: "Ann Holt")
    for title in ["Gaze without vberg", "OMAR77 excluded"] {
      expect is_refused(lab.try_share(dataset, "cleo", title: title), 422, "names_someone")
    }

    expect is_refused(lab.upload(dataset, "participant,vberg_offset\n1,2\n"), 422, "names_someone")
    for title in ["omar", "omar778", "vbergs", "p04", "From rita to cleo"] {
      given = created(lab.try_share(dataset, "cleo", title: title))
      expect cleo.get("/copies/{given}").text_at("title") == title
    }
  })
}

test "a title or a column with an account that's enrolled later is withheld from then on" {
  with_server(() => {
    Cast { lab, cleo, recordings, .. } = open_cast()
    dataset = lab.derive(recordings)
    expect lab.upload(dataset, "participant,x,jdoe9_x\n,1,2\n").status() == 204
    given = created(lab.try_share(dataset, "cleo", title: "Before jdoe9"))
    _ = lab.recruit("jdoe9", full_name: "Joan Smith")
    expect cleo.get("/copies/{given}").text_at("title") == "(withheld)"
    expect cleo.get("/copies").text_at("items.0.title") == "(withheld)"
    expect cleo.get("/copies/{given}/table").body == "participant,x,withheld_3\n,1,2\n"

    // The researcher's account is shown even if she takes part.
    expect lab.post("/participants", `{"account":"rita","name":"Rita Moe"}`).status() == 201
    expect cleo.get("/copies/{given}").text_at("researcher") == "rita"
  })
}

// Each is a character, and the same in its other case. The first five are letters or digits.
const alphabet: List<(Text, Text)> = [
  ("k", "K"),
  ("Ж", "ж"),
  ("é", "É"),
  ("7", "7"),
  ("٣", "٣"),
  ("_", "_"),
  (".", "."),
]

type Letter = Int where 0 <= it <= 6
type AccountName = List<Letter> where 3 <= it.size <= 6
type Beside = List<Letter> where it.size <= 2

fn stands_alone(account: [Letter], text: [Letter]) -> Bool {
  for start in 0..=text.size - account.size {
    end = start + account.size
    is_apart = (start == 0 or text[start - 1] >= 5) and (end == text.size or text[end] >= 5)
    if is_apart and text[start..end] == account { return true }
  }

  false
}

test "a text is withheld and refused exactly if a long enough account name stands alone in it" (
  account: AccountName,
  before: Beside,
  after: Beside,
  is_cut_short: Bool,
) {
  letters = before + account[..account.size - if is_cut_short { 1 } else { 0 }] + after
  name = account.map(letter => copy alphabet[letter].0).join("")
  text = "x " + letters.map(letter => copy alphabet[letter].1).join("")
  is_found = account.size >= 4 and stands_alone(account, letters)
  with_server(() => {
    (lab, cleo) = (open_lab(), sign_up("cleo"))
    dataset = lab.derive([lab.record(lab.recruit("vera"))])
    (csv, spare) = ("participant,{text}\n", lab.derive([dataset]))
    expect lab.upload(dataset, csv).status() == 204
    given = created(lab.try_share(dataset, "cleo", title: text))

    _ = lab.recruit(name, full_name: "Joan Smith")
    expect cleo.get("/copies/{given}").text_at("title")
      == if is_found { "(withheld)" } else { text }
    expect cleo.get("/copies/{given}/table").body
      == if is_found { "participant,withheld_2\n" } else { csv }
    expect lab.try_share(dataset, "cleo", title: text).status() == if is_found { 422 } else { 201 }
    expect lab.upload(spare, csv).status() == if is_found { 422 } else { 204 }
  })
}

test "an Arabic, Hebrew or Hindi initial isn't screened, and the rest of the name is" {
  with_server(() => {
    Cast { lab, cleo, recordings, .. } = open_cast()
    (dataset, csv) = (lab.derive(recordings), "participant,زمن\n1,0.5\n")
    expect lab.upload(dataset, csv).status() == 204
    given = created(lab.try_share(dataset, "cleo", title: "ملف"))
    for at, name in ["أحمد م. علي", "שרה מ. כהן", "के. शर्मा"] {
      _ = lab.recruit("newcomer{at}", full_name: name)
    }

    expect cleo.get("/copies/{given}").text_at("title") == "ملف"
    expect cleo.get("/copies/{given}/table").body.starts_with("participant,زمن\n")
    expect lab.upload(lab.derive([dataset]), csv).status() == 204
    for title in ["ملف", "م", "זמן", "अंक"] {
      expect lab.try_share(dataset, "cleo", title: title).status() == 201
    }

    for title in ["أحمد", "علي", "כהן", "शर्मा"] {
      expect is_refused(lab.try_share(dataset, "cleo", title: title), 422, "names_someone")
    }
  })
}

test "a name of one letter with no full stop is screened" {
  with_server(() => {
    Cast { lab, recordings, .. } = open_cast()
    dataset = lab.derive(recordings)
    for at, name in ["王 小明", "이 수진", "राम झा"] {
      _ = lab.recruit("newcomer{at}", full_name: name)
    }

    for title in ["王", "王的视线", "이", "झा"] {
      expect is_refused(lab.try_share(dataset, "cleo", title: title), 422, "names_someone")
    }
  })
}
