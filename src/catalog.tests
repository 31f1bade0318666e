import server/scenarios
import ./scenes { Cast, is_refused, open_cast, open_lab, two_rows, with_server }

with scenarios

test "a dataset allows only what every contributor permits, however indirectly" {
  with_server(() => {
    lab = open_lab()
    veras = lab.record(lab.recruit("vera", [:analyze, :share]))
    walts = lab.record(lab.recruit("walt", [:analyze, :present]))
    cleaned = lab.derive([lab.derive([veras])])
    expect lab.uses_of(cleaned) == `["analyze","share"]`

    merged = lab.derive([walts, cleaned, veras, walts])
    expect lab.uses_of(merged) == `["analyze"]`
    expect lab.get("/items/{merged}").json_at("contributors") == "[1,2]"
    expect lab.get("/items/{merged}").int_at("sources.size") == 3
    expect is_refused(lab.try_derive([merged], [:analyze, :present]), 409, "not_permitted")
    expect lab.get("/items/{merged}").text_at("registered_at").starts_with("2027-03-01")
    expect lab.get("/items").int_at("items.size") == 5
  })
}

test "a dataset can be for fewer uses than are permitted, but not for none" {
  with_server(() => {
    lab = open_lab()
    veras = lab.record(lab.recruit("vera", [:analyze, :share]))
    walts = lab.record(lab.recruit("walt", [:present]))
    expect lab.uses_of(lab.derive([veras], [:analyze])) == `["analyze"]`
    expect is_refused(lab.try_derive([veras], []), 409, "not_permitted")
    expect is_refused(lab.try_derive([veras, walts]), 409, "not_permitted")
  })
}

test "a dataset has no use that one of its sources lacks" {
  with_server(() => {
    lab = open_lab()
    recording = lab.record(lab.recruit("vera"))
    (for_analysis, for_talks) =
      (lab.derive([recording], [:analyze]), lab.derive([recording], [:present]))
    expect lab.uses_of(lab.derive([for_analysis])) == `["analyze"]`
    expect is_refused(lab.try_derive([for_analysis], [:analyze, :share]), 409, "not_permitted")
    expect is_refused(lab.try_derive([for_analysis, for_talks]), 409, "not_permitted")
  })
}

test "a recording needs a participant who permits something" {
  with_server(() => {
    lab = open_lab()
    _ = lab.recruit("vera", [])
    expect is_refused(
      lab.post("/recordings", `{"title":"A","participant":1}`),
      409,
      "not_permitted",
    )
    expect is_refused(
      lab.post("/recordings", `{"title":"A","participant":2}`),
      422,
      "no_such_participant",
    )
  })
}

test "a dataset needs sources from its own study" {
  with_server(() => {
    (lab, other) = (open_lab(), open_lab("otto"))
    _ = lab.recruit("walt")
    expect is_refused(lab.try_derive([other.record(other.recruit("vera"))]), 422, "no_such_source")
    expect lab.try_derive([]).status() == 400
  })
}

test "a dataset is separable only if it's said to be, and all its source datasets are" {
  with_server(() => {
    Cast { lab, recordings, .. } = open_cast()
    (separable, pooled) = (lab.derive_separable(recordings), lab.derive(recordings))
    expect lab.get("/items/{separable}").json_at("separable") == "true"
    expect lab.get("/items/{pooled}").json_at("separable") == "false"
    expect not lab.get("/items/{recordings[0]}").contains("separable")

    expect lab.try_derive([separable]).json_at("separable") == "false"
    expect lab.try_derive([separable, recordings[0]], is_separable: true).json_at("separable")
      == "true"
    expect is_refused(lab.try_derive([separable, pooled], is_separable: true), 422, "not_separable")
    expect is_refused(lab.try_derive(["missing"], is_separable: true), 422, "no_such_source")
  })
}

test "a page has 50 items unless it's asked for 1 to 200" {
  with_server(() => {
    Cast { lab, recordings, .. } = open_cast()
    dataset = lab.derive_separable(recordings, two_rows)
    _ = lab.share(dataset, "cleo")
    for _ in 0..46 { _ = lab.derive([dataset]) }

    first = lab.get("/items")
    rest = lab.get("/items?from={first.text_at("next")}")
    expect first.int_at("items.size") == 50
    expect rest.int_at("items.size") == 1 and rest.json_at("next") == "null"
    for limit in [0, 201] { expect lab.get("/items?limit={limit}").status() == 400 }
  })
}
