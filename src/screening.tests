// The screen for names, as the routes apply it to a copy's title and a table's columns. names.tests
// covers which spellings of a name are found.
import server/scenarios
import ./scenes { Cast, created, is_refused, open_cast, open_lab, sign_up, with_server }

with scenarios

test "a copy's title can't name a participant, even one who isn't in it" {
  with_server(() => {
    (lab, _) = (open_lab(), sign_up("cleo"))
    dataset = lab.derive([lab.record(lab.recruit("vera"))])
    _ = lab.recruit("walt")
    reply = lab.try_share(
      dataset,
      "cleo",
      title: each("Vera's gaze", "all but WALT", "VeraLindqvist gaze"),
    )
    expect is_refused(reply, 422, "names_someone")
  })
}

test "a title or a column that names someone who's enrolled later is withheld from then on" {
  with_server(() => {
    (lab, other, cleo) = (open_lab(), open_lab("otto"), sign_up("cleo"))
    dataset = lab.derive([lab.record(lab.recruit("vera"))])
    elsewhere = other.derive([other.record(other.recruit("walt"))])
    expect lab.upload(dataset, "participant,x,Kim\n,1,2\n").status() == 204
    given = created(lab.try_share(dataset, "cleo", title: "Anna Kim's pilot"))
    _ = created(other.try_share(elsewhere, "cleo", title: "Kim's method"))
    _ = lab.share(dataset, "cleo")
    expect cleo.get("/copies/{given}").text_at("title") == "Anna Kim's pilot"

    _ = sign_up("anna")
    expect lab.post("/participants", `{"account":"anna","name":"Anna Kim"}`).status() == 201
    expect cleo.get("/copies/{given}").text_at("title") == "(withheld)"
    expect cleo.get("/copies/{given}/table").body == "participant,x,withheld_3\n,1,2\n"

    // Otto's study has no Kim, and Rita still sees what she wrote.
    listed = cleo.get("/copies")
    for at, title in ["(withheld)", "Kim's method", "Gaze table"] {
      expect listed.text_at("items.{at}.title") == title
    }

    expect lab.get("/items/{given}").text_at("title") == "Anna Kim's pilot"
    expect lab.download(dataset, :analyze).body == "participant,x,Kim\n,1,2\n"
  })
}

test "a title or a column is refused if it has a participant's whole account name" {
  with_server(() => {
    Cast { lab, cleo, recordings, .. } = open_cast()
    dataset = lab.derive(recordings)
    _ = lab.recruit("p04", full_name: "Ann Holt")
    for title in ["Gaze without vberg", "OMAR77 excluded"] {
      expect is_refused(lab.try_share(dataset, "cleo", title: title), 422, "names_someone")
    }

    expect is_refused(lab.upload(dataset, "participant,vberg_offset\n1,2\n"), 422, "names_someone")
    for title in ["omar", "omar778", "vbergs", "p04", "From rita to cleo"] {
      given = created(lab.try_share(dataset, "cleo", title: title))
      expect cleo.get("/copies/{given}").text_at("title") == title
    }
  })
}

test "a title or a column with an account that's enrolled later is withheld from then on" {
  with_server(() => {
    Cast { lab, cleo, recordings, .. } = open_cast()
    dataset = lab.derive(recordings)
    expect lab.upload(dataset, "participant,x,jdoe9_x\n,1,2\n").status() == 204
    given = created(lab.try_share(dataset, "cleo", title: "Before jdoe9"))
    _ = lab.recruit("jdoe9", full_name: "Joan Smith")
    expect cleo.get("/copies/{given}").text_at("title") == "(withheld)"
    expect cleo.get("/copies").text_at("items.0.title") == "(withheld)"
    expect cleo.get("/copies/{given}/table").body == "participant,x,withheld_3\n,1,2\n"

    // The researcher's account is shown even if she takes part.
    expect lab.post("/participants", `{"account":"rita","name":"Rita Moe"}`).status() == 201
    expect cleo.get("/copies/{given}").text_at("researcher") == "rita"
  })
}

// Each is a character, and the same in its other case. The first five are letters or digits.
const alphabet: List<(Text, Text)> = [
  ("k", "K"),
  ("Ж", "ж"),
  ("é", "É"),
  ("7", "7"),
  ("٣", "٣"),
  ("_", "_"),
  (".", "."),
]

type Letter = Int where 0 <= it <= 6
type AccountName = List<Letter> where 3 <= it.size <= 6
type Beside = List<Letter> where it.size <= 2

fn stands_alone(account: [Letter], text: [Letter]) -> Bool {
  for start in 0..=text.size - account.size {
    end = start + account.size
    is_apart = (start == 0 or text[start - 1] >= 5) and (end == text.size or text[end] >= 5)
    if is_apart and text[start..end] == account { return true }
  }

  false
}

test "a text is withheld and refused exactly if a long enough account name stands alone in it" (
  account: AccountName,
  before: Beside,
  after: Beside,
  is_cut_short: Bool,
) {
  letters = before + account[..account.size - if is_cut_short { 1 } else { 0 }] + after
  name = account.map(letter => copy alphabet[letter].0).join("")
  text = "x " + letters.map(letter => copy alphabet[letter].1).join("")
  is_found = account.size >= 4 and stands_alone(account, letters)
  with_server(() => {
    (lab, cleo) = (open_lab(), sign_up("cleo"))
    dataset = lab.derive([lab.record(lab.recruit("vera"))])
    (csv, spare) = ("participant,{text}\n", lab.derive([dataset]))
    expect lab.upload(dataset, csv).status() == 204
    given = created(lab.try_share(dataset, "cleo", title: text))

    _ = lab.recruit(name, full_name: "Joan Smith")
    expect cleo.get("/copies/{given}").text_at("title")
      == if is_found { "(withheld)" } else { text }
    expect cleo.get("/copies/{given}/table").body
      == if is_found { "participant,withheld_2\n" } else { csv }
    expect lab.try_share(dataset, "cleo", title: text).status() == if is_found { 422 } else { 201 }
    expect lab.upload(spare, csv).status() == if is_found { 422 } else { 204 }
  })
}

test "an Arabic, Hebrew or Hindi initial isn't screened, and the rest of the name is" {
  with_server(() => {
    Cast { lab, cleo, recordings, .. } = open_cast()
    (dataset, csv) = (lab.derive(recordings), "participant,زمن\n1,0.5\n")
    expect lab.upload(dataset, csv).status() == 204
    given = created(lab.try_share(dataset, "cleo", title: "ملف"))
    for at, name in ["أحمد م. علي", "שרה מ. כהן", "के. शर्मा"] {
      _ = lab.recruit("newcomer{at}", full_name: name)
    }

    expect cleo.get("/copies/{given}").text_at("title") == "ملف"
    expect cleo.get("/copies/{given}/table").body.starts_with("participant,زمن\n")
    expect lab.upload(lab.derive([dataset]), csv).status() == 204
    for title in ["ملف", "م", "זמן", "अंक"] {
      expect lab.try_share(dataset, "cleo", title: title).status() == 201
    }

    for title in ["أحمد", "علي", "כהן", "शर्मा"] {
      expect is_refused(lab.try_share(dataset, "cleo", title: title), 422, "names_someone")
    }
  })
}

test "a name of one letter with no full stop is screened" {
  with_server(() => {
    Cast { lab, recordings, .. } = open_cast()
    dataset = lab.derive(recordings)
    for at, name in ["王 小明", "이 수진", "राम झा"] {
      _ = lab.recruit("newcomer{at}", full_name: name)
    }

    for title in ["王", "王的视线", "이", "झा"] {
      expect is_refused(lab.try_share(dataset, "cleo", title: title), 422, "names_someone")
    }
  })
}
