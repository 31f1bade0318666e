// Every write, sent by everyone who mustn't send it. The generated tests in main.tests can't make
// some of these requests work, and a refusal of a request that never works shows nothing.
import json
import server/scenarios { anonymous, TestClient }
import ./scenes { open_lab, sign_up, with_server }

with scenarios

data Write { sender: TestClient, method: Text, path: Text, body: Text }

fn Write.new(sender: TestClient, method: Str, path: Str, body: Str) -> Write {
  Write { sender, method, path, body }
}

fn Write.status_as(self, client: TestClient, path: Str) -> Int {
  client.call(@method, path, @body, if path.ends_with("/table") { :text } else { :json }).status()
}

test "each write works for its owner, and from anyone else is refused and changes nothing" {
  with_server(() => {
    (lab, other, cleo, dave) = (open_lab(), open_lab("otto"), sign_up("cleo"), sign_up("dave"))
    (vera, walt) = (lab.recruit("vera"), lab.recruit("walt"))
    _ = other.record(other.recruit("yuki"))
    veras = lab.record(vera)
    (dataset, merged) = (lab.derive([veras]), lab.derive([veras, lab.record(walt)]))
    spare = lab.derive([merged])
    separable = lab.derive_separable([veras, lab.record(walt)])
    _ = lab.upload(separable, "participant\n1\n2\n")
    (given, ordered) = (lab.share(dataset, "cleo"), lab.share(merged, "cleo"))
    _ = lab.share(dataset, "dave")
    _ = walt.withdraw([:present])

    (rita, study) = (lab.researcher, "/studies/{lab.study}")
    titled = json.object().put("title", "A")
    sourced = titled.put("sources", List.filled(1, veras))
    shared = titled.put("dataset", dataset).put("collaborator", "dave").put("uses", List<Text>())
    late = `{"title":"A","use":"analyze","published_at":"2027-01-01T00:00:00Z"}`
    writes = [
      Write(rita, "POST", "{study}/participants", `{"account":"otto","name":"Otto"}`),
      Write(rita, "POST", "{study}/recordings", `{"title":"A","participant":1}`),
      Write(rita, "POST", "{study}/datasets", sourced.finish()),
      Write(rita, "POST", "{study}/datasets", sourced.put("replaces", merged).finish()),
      Write(rita, "PUT", "{study}/datasets/{dataset}/table", "participant\n1\n"),
      Write(rita, "POST", "{study}/datasets/{merged}/publications", late),
      Write(rita, "POST", "{study}/copies", shared.finish()),
      Write(rita, "POST", "{study}/copies/{given}/recall", ""),
      Write(rita, "DELETE", "{study}/copies/{given}/recall", ""),
      Write(rita, "POST", "{study}/orders/{merged}/confirmation", `{"keeps":["present"]}`),
      Write(rita, "POST", "{study}/rebuilds/{separable}/run", `{}`),
      Write(rita, "DELETE", "{study}/rebuilds/{spare}", ""),
      Write(rita, "POST", "{study}/withdrawals", `{"participant":1,"withdraws":["share"]}`),
      Write(cleo, "POST", "/copies/{ordered}/publications", late),
      Write(cleo, "POST", "/copies/{ordered}/deletion", ""),
    ]

    for write in writes {
      before = lab.all_shown(dataset)
      expect write.status_as(anonymous(), write.path) == 401
      for client in [rita, other.researcher, vera.client, walt.client, cleo, dave] {
        if client.name != write.sender.name { expect write.status_as(client, write.path) == 404 }
      }

      // Nor can Otto reach Rita's rows through his own study.
      _ = write.status_as(other.researcher, write.path.replace(lab.study, other.study))
      expect lab.all_shown(dataset) == before

      expect write.status_as(write.sender, write.path) is 201 | 204
      expect lab.all_shown(dataset) != before
    }

    expect other.get("/items").int_at("items.size") == 2  // He only added his own recording.
    expect other.get("/publications").int_at("items.size") == 0
  })
}

test "a choice changes the caller's own consent, in that study alone" {
  with_server(() => {
    (lab, other, cleo) = (open_lab(), open_lab("otto"), sign_up("cleo"))
    (vera, _, yuki) = (lab.recruit("vera"), lab.recruit("walt"), other.recruit("yuki"))
    _ = lab.share(lab.derive([lab.record(vera)]), "cleo")
    expect other.post("/participants", `{"account":"vera","name":"Vera"}`).status() == 201
    expect vera.client.put("/consents/{other.study}", `{"uses":["share"]}`).status() == 200
    for client in [lab.researcher, other.researcher, yuki.client, cleo] {
      expect client.put("/consents/{lab.study}", `{"uses":[]}`).status() == 404
    }

    _ = vera.withdraw([:analyze])
    (here, there) = (lab.get("/participants"), other.get("/participants"))
    everything = `["analyze","share","present"]`
    expect here.json_at("items.0.uses") == `["analyze"]`
      and here.json_at("items.1.uses") == everything
    expect there.json_at("items.0.uses") == everything
      and there.json_at("items.1.uses") == `["share"]`
  })
}
