import server/scenarios { count_files_containing, hour, power_loss, start, wait }
import ./scenes { Cast, is_refused, open_cast, open_lab, sign_up, with_server }

with scenarios

const gaze = "participant,x,y\n1,0.25,0.5\n2,0.75,NA\n,0.5,0.5\n"

test "the researcher downloads numbers, and a collaborator their own codes" {
  with_server(() => {
    (lab, cleo) = (open_lab(), sign_up("cleo"))
    dataset = lab.derive([lab.record(lab.recruit("vera")), lab.record(lab.recruit("walt"))])
    given = lab.share(dataset, "cleo")
    expect is_refused(cleo.get("/copies/{given}/table"), 404, "no_table")
    expect lab.upload(dataset, gaze).status() == 204
    power_loss()
    start([])

    expect lab.download(dataset, :analyze).body == gaze
    pairs = lab.get("/copies/{given}/codes")
    (veras, walts) = (pairs.text_at("codes.0.code"), pairs.text_at("codes.1.code"))
    download = cleo.get("/copies/{given}/table")
    rows = ["{veras},0.25,0.5\n", "{walts},0.75,NA\n"].sorted()
    expect download.body == "participant,x,y\n{rows.join("")},0.5,0.5\n"
    expect download.header("cache-control").contains("no-store")
    expect cleo.get("/studies/{lab.study}/datasets/{dataset}/table?use=analyze").status() == 404
  })
}

test "a withdrawal suspends the affected downloads at once, and no others" {
  with_server(() => {
    (lab, cleo) = (open_lab(), sign_up("cleo"))
    vera = lab.recruit("vera")
    merged = lab.derive([lab.record(vera), lab.record(lab.recruit("walt"))])
    dataset = lab.derive([merged])
    _ = lab.upload(dataset, gaze)
    given = lab.share(dataset, "cleo")

    _ = vera.withdraw([:analyze])
    expect is_refused(cleo.get("/copies/{given}/table"), 409, "not_permitted")
    expect is_refused(lab.download(dataset, :present), 409, "not_permitted")
    expect lab.download(dataset, :analyze).body == gaze

    _ = vera.withdraw()
    _ = vera.choose([:analyze, :share, :present])
    expect is_refused(lab.download(dataset, :analyze), 409, "not_permitted")
    expect is_refused(cleo.get("/copies/{given}/table"), 409, "not_permitted")
    expect is_refused(lab.upload(merged, gaze), 409, "not_permitted")
  })
}

test "a withdrawn table leaves the store's files within an hour, even after a crash" {
  with_server(() => {
    lab = open_lab()
    vera = lab.recruit("vera")
    measurement = "0.7182818284590452"
    _ = lab.upload(lab.derive([lab.record(vera)]), "participant,x\n1,{measurement}\n")
    wait(hour)  // A new store is soon rewritten anyway.
    expect count_files_containing(measurement) > 0

    _ = vera.withdraw()
    if each(false, true) {
      power_loss()
      start([])
    }

    wait(hour)
    expect count_files_containing(measurement) == 0
  })
}

test "a copy's rows come in the order of its codes, however they were uploaded" {
  with_server(() => {
    Cast { lab, cleo, recordings, .. } = open_cast()
    uploads = [
      "participant,x\n1,0.4\n,0.25\n2,0.2\n3,0.3\n1,0.1\n,0.05\n",
      "participant,x\n,0.25\n3,0.3\n1,0.4\n,0.05\n1,0.1\n2,0.2\n",
    ]

    var given = List<Text>()
    for csv in uploads {
      dataset = lab.derive(recordings)
      expect lab.upload(dataset, csv).status() == 204
      given.push(lab.share(dataset, "cleo"))
      expect lab.download(dataset, :analyze).body == csv
    }

    (pairs, details) = (lab.get("/copies/{given[0]}/codes"), cleo.get("/copies/{given[0]}"))
    var groups = Map<Text, Text>()
    for at, rows in ["#,0.4\n#,0.1\n", "#,0.2\n", "#,0.3\n"] {
      code = pairs.text_at("codes.{at}.code")
      groups[code] = rows.replace("#", code)
    }

    listed = List.filled_by(3, at => copy groups[details.text_at("participants.{at}")])
    expected = "participant,x\n{listed.join("")},0.25\n,0.05\n"
    for id in given { expect cleo.get("/copies/{id}/table").body == expected }

    power_loss()
    start([])
    for id in given { expect cleo.get("/copies/{id}/table").body == expected }
  })
}

// Whose each row is, where 0 is nobody.
type Owner = Int where 0 <= it <= 3
type Owners = List<Owner> where it.size <= 30

test "each collaborator gets exactly the dataset's rows, placed by their own codes" (
  owners: Owners,
  has_values: Bool,
) {
  with_server(() => {
    Cast { lab, cleo, carl, recordings, .. } = open_cast()
    dataset = lab.derive(recordings)
    header = if has_values { "participant,x\n" } else { "participant\n" }
    rows = List.filled_by(owners.size, at => {
      (owners[at], if has_values { ",{owners.size - at}.5\n" } else { "\n" })
    })

    // A blank line would be skipped, so an empty cell is quoted.
    lines = rows.map(((owner, rest)) => if owner == 0 { "\"\"{rest}" } else { "{owner}{rest}" })
    expect lab.upload(dataset, "{header}{lines.join("")}").status() == 204

    for collaborator in [cleo, carl] {
      given = lab.share(dataset, collaborator.name)
      pairs = lab.get("/copies/{given}/codes")
      groups = List.filled_by(3, at => (pairs.text_at("codes.{at}.code"), at + 1))
      var expected = copy header
      for (code, person) in groups.sorted() + [("", 0)] {
        for (owner, rest) in rows {
          if owner == person { expected.add("{code}{rest}") }
        }
      }

      expect collaborator.get("/copies/{given}/table").body == expected
    }
  })
}
