import server/scenarios { day, wait }
import ./scenes { created, is_refused, open_lab, with_server }

with scenarios

test "a withdrawal is complete once its last item is accounted for" {
  with_server(() => {
    lab = open_lab()
    vera = lab.recruit("vera")
    recording = lab.record(vera)
    dataset = lab.derive([recording])
    id = vera.withdraw()
    expect vera.receipt(id).int_at("outstanding.size") == 2

    _ = lab.confirm(dataset)
    halfway = vera.receipt(id)
    expect halfway.text_at("status") == "open" and not halfway.contains("completed_at")
    expect halfway.text_at("outstanding.0.id") == recording
    expect halfway.text_at("finished.0.id") == dataset
    expect halfway.text_at("finished.0.outcome") == "deleted"

    wait(day)
    _ = lab.confirm(recording)
    done = vera.receipt(id)
    expect done.text_at("status") == "complete" and done.int_at("outstanding.size") == 0
    expect done.text_at("completed_at").starts_with("2027-03-02")
    expect lab.get("/withdrawals/{id}").body == done.body
    expect lab.get("/withdrawals").text_at("items.0.status") == "complete"
  })
}

test "a withdrawal waits for an item that an earlier one had already suspended" {
  with_server(() => {
    lab = open_lab()
    (vera, walt) = (lab.recruit("vera"), lab.recruit("walt"))
    merged = lab.derive([lab.record(vera), lab.record(walt)])
    _ = vera.withdraw()
    id = walt.withdraw([:analyze])
    expect walt.receipt(id).text_at("outstanding.0.id") == merged
    _ = lab.confirm(merged)
    expect walt.receipt(id).text_at("status") == "complete"
  })
}

test "a complete receipt isn't changed by later withdrawals or a new consent" {
  with_server(() => {
    lab = open_lab()
    vera = lab.recruit("vera")
    recording = lab.record(vera)
    dataset = lab.derive([recording])
    id = vera.withdraw([:analyze])
    _ = lab.confirm(dataset, [:analyze])
    done = vera.receipt(id)
    expect done.text_at("status") == "complete"
      and done.text_at("finished.0.outcome") == "restricted"

    expect vera.choose([:analyze, :share]).body == `{"uses":["analyze","share"]}`
    _ = lab.derive([recording])
    _ = vera.withdraw()
    _ = lab.confirm(dataset)
    expect vera.receipt(id).body == done.body
  })
}

test "the researcher can record a withdrawal, whose receipt only that volunteer sees" {
  with_server(() => {
    lab = open_lab()
    (vera, walt) = (lab.recruit("vera", [:analyze, :share]), lab.recruit("walt"))
    body = `{"participant":1,"withdraws":["share","present"]}`
    id = created(lab.post("/withdrawals", body))
    receipt = vera.receipt(id)
    expect receipt.text_at("recorded_by") == "researcher"
      and receipt.text_at("status") == "complete"
    expect receipt.json_at("withdrawn") == `["share"]` and receipt.json_at("kept") == `["analyze"]`
    expect is_refused(lab.post("/withdrawals", body), 409, "nothing_to_withdraw")

    expect vera.client.get("/consents/{lab.study}/receipts").text_at("items.0.id") == id
    expect walt.client.get("/consents/{lab.study}/receipts").int_at("items.size") == 0
    expect walt.receipt(id).status() == 404
  })
}

test "the quota on withdrawals stops widening, and never a withdrawal" {
  with_server(() => {
    vera = open_lab().recruit("vera", [:analyze])
    for _ in 0..100 {
      expect vera.choose([:analyze, :share]).status() == 200
      _ = vera.withdraw([:analyze])
    }

    expect is_refused(vera.choose([:analyze, :share]), 409, "over_quota")
    expect vera.receipt(vera.withdraw()).json_at("kept") == "[]"
  })
}
