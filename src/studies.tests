import json
import server/scenarios { kill, start }
import ./scenes { is_refused, open_lab, sign_up, with_server }

with scenarios

test "a study outlasts a crash, and only its researcher sees it" {
  with_server(() => {
    (lab, other) = (open_lab(), sign_up("otto"))
    kill()
    start([])
    expect lab.get("").text_at("title") == "rita's study"
    expect lab.researcher.get("/studies").text_at("items.0.id") == lab.study
    expect other.get("/studies").int_at("items.size") == 0
    expect other.get("/studies/{lab.study}").status() == 404
  })
}

test "an account runs up to 20 studies, which are listed in pages" {
  with_server(() => {
    rita = sign_up("rita")
    expect rita.post("/studies", `{"title":" "}`).status() == 400
    for _ in 0..20 {
      expect rita.post("/studies", `{"title":"Gaze"}`).status() == 201
    }

    expect is_refused(rita.post("/studies", `{"title":"Gaze"}`), 409, "over_quota")

    next = rita.get("/studies?limit=15").text_at("next")
    rest = rita.get("/studies?limit=15&from={next}")
    expect rest.int_at("items.size") == 5 and rest.json_at("next") == "null"
  })
}

const study_key = "correct-horse-battery"

fn with_key(key: Str) -> Text { json.object().put("title", "Gaze").put("key", key).finish() }

test "once a key is set, a study needs it to begin, and one that's begun goes on without it" {
  with_server(() => {
    (lab, otto) = (open_lab(), sign_up("otto"))
    start(["STUDY_KEY={study_key}"])
    for client in [lab.researcher, otto] {
      before = client.get("/studies").body
      for body in [`{"title":"Gaze"}`, with_key("correct-horse-batter")] {
        expect is_refused(client.post("/studies", body), 403, "not_approved")
      }

      expect client.get("/studies").body == before
      expect client.post("/studies", with_key(study_key)).status() == 201
    }

    start(["STUDY_KEY=another key, as long"])
    expect is_refused(otto.post("/studies", with_key(study_key)), 403, "not_approved")
    vera = lab.recruit("vera")
    expect vera.receipt(vera.withdraw()).text_at("status") == "complete"
  })
}

// What a caller might send as the key.
type Attempt = right | missing | prefix(u8) | padded(Text, Text) | capitals | any_json(json.Tree)

fn Attempt.body(self) -> Text {
  match self {
    :right => with_key(study_key)
    :missing => `{"title":"Gaze"}`
    :prefix(size) => with_key(study_key[..Int(size) % study_key.size])
    :padded(before, after) => with_key("{before}{study_key}{after}")
    :capitals => with_key(study_key.upper_ascii())
    :any_json(value) => "\{\"title\":\"Gaze\",\"key\":{value.json()}}"
  }
}

type Attempts = List<Attempt> where it.size <= 10

test "a study is saved exactly if no key is set, or the very one is sent" (
  is_set: Bool,
  attempts: Attempts,
) {
  with_server(() => {
    if is_set { start(["STUDY_KEY={study_key}"]) }
    otto = sign_up("otto")
    var begun = 0
    for attempt in attempts {
      reply = otto.post("/studies", attempt.body())
      if not is_set or attempt.body() == with_key(study_key) {
        expect reply.status() == 201
        begun += 1
      } else {
        expect is_refused(reply, 403, "not_approved")
      }

      expect otto.get("/studies").int_at("items.size") == begun
    }
  })
}
