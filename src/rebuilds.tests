import server/scenarios
import ./scenes { created, is_refused, open_lab, with_server }

with scenarios

test "rebuilds are listed sources first, and a replacement closes each" {
  with_server(() => {
    lab = open_lab()
    vera = lab.recruit("vera")
    (veras, walts) = (lab.record(vera), lab.record(lab.recruit("walt")))
    cleaned = lab.derive([veras])
    merged = lab.derive([cleaned, walts])
    summary = lab.derive([merged, walts], [:present])
    _ = vera.withdraw()

    // Nobody is left in `cleaned`, so it's only deleted.
    due = lab.get("/rebuilds")
    expect due.int_at("items.size") == 2 and lab.get("/rebuilds/{cleaned}").status() == 404
    expect due.text_at("items.0.id") == merged and due.text_at("items.1.id") == summary
    expect lab.get("/rebuilds/{summary}").json_at("plans")
      == "[\{\"use\":\"present\",\"recordings\":[\"{walts}\"],\"leave_out\":[1]}]"

    expect is_refused(lab.replace(merged, [veras, walts]), 409, "source_withdrawn")
    rebuilt = created(lab.replace(merged, [walts]))
    expect lab.get("/items/{merged}").text_at("replaced_by.0") == rebuilt
    expect lab.status_of(merged) == "suspended"  // Rebuilding it doesn't account for the old one.
    expect is_refused(lab.replace(merged, [walts]), 409, "no_rebuild")
    expect lab.replace(summary, [rebuilt]).status() == 201
    expect lab.get("/rebuilds").int_at("items.size") == 0
  })
}

test "each lost use has its own plan, and a replacement closes only the uses that it has" {
  with_server(() => {
    lab = open_lab()
    (vera, walt) = (lab.recruit("vera"), lab.recruit("walt"))
    (veras, walts) = (lab.record(vera), lab.record(walt))
    merged = lab.derive([veras, walts])
    _ = vera.withdraw([:analyze, :share])
    _ = walt.withdraw([:analyze, :present])

    plans = lab.get("/rebuilds/{merged}")
    expect plans.text_at("plans.0.use") == "share" and plans.json_at("plans.0.leave_out") == "[2]"
    expect plans.text_at("plans.1.use") == "present" and plans.json_at("plans.1.leave_out") == "[1]"
    expect is_refused(lab.replace(merged, [veras, walts]), 409, "no_rebuild")
    expect lab.get("/items").int_at("items.size") == 3

    expect lab.replace(merged, [veras]).status() == 201
    expect lab.get("/rebuilds").json_at("items.0.uses") == `["present"]`
  })
}

test "a rebuild can be waived, and a withdrawal doesn't wait for one" {
  with_server(() => {
    lab = open_lab()
    vera = lab.recruit("vera")
    veras = lab.record(vera)
    merged = lab.derive([veras, lab.record(lab.recruit("walt"))])
    id = vera.withdraw()
    _ = (lab.confirm(veras), lab.confirm(merged))
    expect vera.receipt(id).text_at("status") == "complete"
    expect lab.get("/rebuilds").int_at("items.size") == 1

    expect lab.waive(merged).status() == 204
    expect lab.get("/rebuilds").int_at("items.size") == 0
  })
}
