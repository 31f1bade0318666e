import server/scenarios
import ./scenes { is_refused, open_lab, with_server }

with scenarios

test "a full withdrawal orders the deletion of all that holds the volunteer's data, and no more" {
  with_server(() => {
    lab = open_lab()
    vera = lab.recruit("vera")
    (veras, walts) = (lab.record(vera), lab.record(lab.recruit("walt")))
    (merged, walts_only) = (lab.derive([veras, walts]), lab.derive([walts]))
    summary = lab.derive([merged])
    expect vera.choose([]).status() == 200

    orders = lab.get("/orders")
    expect orders.int_at("items.size") == 3
    for at, id in [veras, merged, summary] {
      expect orders.text_at("items.{at}.id") == id
        and orders.text_at("items.{at}.action") == "delete"
      expect lab.status_of(id) == "suspended" and lab.uses_of(id) == "[]"
      expect is_refused(lab.try_derive([id]), 409, "source_withdrawn")
    }

    expect lab.status_of(walts) == "active" and lab.status_of(walts_only) == "active"
    expect lab.confirm(merged).status() == 204 and lab.status_of(merged) == "deleted"
    expect is_refused(lab.confirm(each(merged, walts)), 409, "no_order")
    expect lab.get("/orders").int_at("items.size") == 2
  })
}

test "withdrawing one use leaves a dataset its others" {
  with_server(() => {
    lab = open_lab()
    vera = lab.recruit("vera")
    recording = lab.record(vera)
    (general, for_analysis) = (lab.derive([recording]), lab.derive([recording], [:analyze]))
    slide = lab.derive([general], [:present])
    _ = vera.choose([:analyze, :share])

    expect lab.status_of(recording) == "active" and lab.status_of(for_analysis) == "active"
    expect lab.status_of(general) == "restricting" and lab.status_of(slide) == "suspended"
    expect lab.uses_of(general) == `["analyze","share"]`
    expect lab.get("/orders").json_at("items.0.stops") == `["present"]`
    expect lab.confirm(general, [:analyze, :share]).status() == 204
    expect lab.status_of(general) == "active"
  })
}

test "a confirmation of an order that has since grown is refused" {
  with_server(() => {
    lab = open_lab()
    (vera, walt) = (lab.recruit("vera"), lab.recruit("walt"))
    merged = lab.derive([lab.record(vera), lab.record(walt)])
    _ = vera.choose([:analyze, :share])
    _ = walt.choose([])
    expect is_refused(lab.confirm(merged, [:analyze, :share]), 409, "order_differs")
    expect lab.status_of(merged) == "suspended"
  })
}

test "consenting again brings nothing back" {
  with_server(() => {
    lab = open_lab()
    vera = lab.recruit("vera")
    recording = lab.record(vera)
    dataset = lab.derive([recording])
    _ = vera.choose([])
    _ = vera.choose([:analyze, :share, :present])
    expect lab.uses_of(recording) == "[]" and lab.uses_of(dataset) == "[]"
    expect lab.get("/orders").int_at("items.size") == 2
  })
}

test "a recording that's kept serves the uses that its volunteer adds later" {
  with_server(() => {
    lab = open_lab()
    vera = lab.recruit("vera", [:analyze])
    recording = lab.record(vera)
    _ = vera.choose([:share])
    expect lab.uses_of(lab.derive([recording])) == `["share"]`
  })
}

test "a withdrawn use doesn't come back in a dataset made from one that lost it" {
  with_server(() => {
    lab = open_lab()
    vera = lab.recruit("vera")
    recording = lab.record(vera)
    dataset = lab.derive([recording])
    _ = vera.withdraw([:analyze, :share])
    between = lab.derive([dataset])  // This one never had the use, so it has no loss of its own.
    _ = vera.choose([:analyze, :share, :present])
    if each(false, true) {
      expect lab.confirm(dataset, [:analyze, :share]).status() == 204
    }

    for source in [dataset, between] {
      expect lab.uses_of(lab.derive([source])) == `["analyze","share"]`
      expect lab.uses_of(lab.derive([recording, source])) == `["analyze","share"]`
      expect is_refused(lab.try_derive([source], [:present]), 409, "not_permitted")
    }

    expect is_refused(lab.replace(dataset, [dataset]), 409, "no_rebuild")
    expect lab.uses_of(lab.derive([recording])) == `["analyze","share","present"]`
  })
}
