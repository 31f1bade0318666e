import server/scenarios
import ./scenes { is_refused, open_lab, sign_up, with_server }

with scenarios

test "a participant permits nothing until they choose" {
  with_server(() => {
    (lab, vera) = (open_lab(), sign_up("vera"))
    expect lab.post("/participants", `{"account":"vera","name":"Vera Berg"}`).status() == 201
    expect lab.get("/participants").json_at("items")
      == `[{"participant":1,"account":"vera","name":"Vera Berg","uses":[]}]`
    expect vera.get("/consents").text_at("items.0.researcher") == "rita"

    expect vera.put("/consents/{lab.study}", `{"uses":["present","analyze"]}`).status() == 200
    expect vera.get("/consents").json_at("items.0.uses") == `["analyze","present"]`
    expect lab.get("/participants").json_at("items.0.uses") == `["analyze","present"]`
  })
}

test "a choice has to come from the volunteer, and name known uses" {
  with_server(() => {
    lab = open_lab()
    vera = lab.recruit("vera", [:analyze])
    expect lab.researcher.put("/consents/{lab.study}", `{"uses":["share"]}`).status() == 404
    expect vera.client.put(
      "/consents/{lab.study}",
      each(`{"uses":["sell"]}`, `{}`, `{"uses":null}`),
    ).status() == 400
    expect lab.get("/participants").json_at("items.0.uses") == `["analyze"]`
  })
}

test "an account has to exist, and is enrolled once" {
  with_server(() => {
    lab = open_lab()
    _ = lab.recruit("vera")
    expect is_refused(
      lab.post("/participants", `{"account":"nemo","name":"N"}`),
      422,
      "no_such_account",
    )
    expect is_refused(
      lab.post("/participants", `{"account":"VERA","name":"V"}`),
      409,
      "already_enrolled",
    )
  })
}
