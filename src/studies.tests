import json
import server/scenarios {
  checkpoint, count_writes_containing, kill, minute, run_command, start, wait,
}
import ./main
import ./scenes { created, is_refused, open_lab, sign_up, with_server }

with scenarios

test "a study outlasts a crash, and only its researcher sees it" {
  with_server(() => {
    (lab, other) = (open_lab(), sign_up("otto"))
    kill()
    start([])
    expect lab.get("").text_at("title") == "rita's study"
    expect lab.researcher.get("/studies").text_at("items.0.id") == lab.study
    expect other.get("/studies").int_at("items.size") == 0
    expect other.get("/studies/{lab.study}").status() == 404
  })
}

test "an account runs up to 20 studies, which are listed in pages" {
  with_server(() => {
    rita = sign_up("rita")
    expect rita.post("/studies", `{"title":" "}`).status() == 400
    for _ in 0..20 {
      expect rita.post("/studies", `{"title":"Gaze"}`).status() == 201
    }

    expect is_refused(rita.post("/studies", `{"title":"Gaze"}`), 409, "over_quota")

    next = rita.get("/studies?limit=15").text_at("next")
    rest = rita.get("/studies?limit=15&from={next}")
    expect rest.int_at("items.size") == 5 and rest.json_at("next") == "null"
  })
}

const right_key = "correct-horse-battery"

fn with_key(key: Str) -> Text { json.object().put("title", "Gaze").put("key", key).finish() }

test "once a key is set, a study needs it to begin, and one that's begun goes on without it" {
  with_server(() => {
    (lab, otto) = (open_lab(), sign_up("otto"))
    start(["STUDY_KEY={right_key}"])
    for client in [lab.researcher, otto] {
      before = client.get("/studies").body
      for body in [`{"title":"Gaze"}`, with_key("correct-horse-batter")] {
        expect is_refused(client.post("/studies", body), 403, "not_approved")
      }

      expect client.get("/studies").body == before
      expect client.post("/studies", with_key(right_key)).status() == 201
    }

    start(["STUDY_KEY=another key, as long"])
    expect is_refused(otto.post("/studies", with_key(right_key)), 403, "not_approved")
    vera = lab.recruit("vera")
    expect vera.receipt(vera.withdraw()).text_at("status") == "complete"
  })
}

// What a caller might send as the key.
type Attempt =
  | right
  | missing
  | prefix(u8)
  | padded(Text, Text)
  | capitals
  | any_text(Text)
  | not_text(u8)

fn Attempt.body(self) -> Text {
  match self {
    :right => with_key(right_key)
    :missing => `{"title":"Gaze"}`
    :prefix(size) => with_key(right_key[..Int(size) % right_key.size])
    :padded(before, after) => with_key("{before}{right_key}{after}")
    :capitals => with_key(right_key.upper_ascii())
    :any_text(text) => with_key(text)
    :not_text(pick) => {
      values: List<Text> = ["null", "true", "0", "1e999", "[]", "\{}", "[\"{right_key}\"]"]
      "\{\"title\":\"Gaze\",\"key\":{values[Int(pick) % values.size]}}"
    }
  }
}

type Attempts = List<Attempt> where it.size <= 10

test "a study is saved exactly if no key is set, or the very one is sent" (
  is_set: Bool,
  attempts: Attempts,
) {
  with_server(() => {
    if is_set { start(["STUDY_KEY={right_key}"]) }
    otto = sign_up("otto")
    var begun = 0
    for attempt in attempts {
      reply = otto.post("/studies", attempt.body())
      if not is_set or attempt.body() == with_key(right_key) {
        expect reply.status() == 201
        begun += 1
      } else {
        expect is_refused(reply, 403, "not_approved")
      }

      expect otto.get("/studies").int_at("items.size") == begun
    }
  })
}

test "a key that's empty or short stops the server from starting, and isn't shown" {
  scenarios.run(main.main, autostart: false, () => {
    key = each("", "short", "fifteen-letters", "é".repeat(15))
    ended = run_command("STUDY_KEY={key}")
    expect ended.exit_code == 2
    expect ended.stderr.contains("STUDY_KEY: it has to have at least 16 characters")
    expect key.is_empty() or not (ended.stdout + ended.stderr).contains(key)
  })
}

test "a key of 16 characters is enough, and counts exactly as it's written" {
  with_server(() => {
    start(["STUDY_KEY= fourteen-chars "])
    otto = sign_up("otto")
    expect otto.post("/studies", with_key("fourteen-chars")).status() == 403
    expect otto.post("/studies", with_key(" fourteen-chars ")).status() == 201
  })
}

test "the key is never shown, logged or saved" {
  with_server(() => {
    since = checkpoint()
    start(["STUDY_KEY={right_key}"])
    otto = sign_up("otto").with_header("idempotency-key", "first-study")
    bodies = [
      with_key("{right_key}!"),
      with_key(right_key).replace("Gaze", ""),
      with_key(right_key).trim_suffix("}"),
      with_key(right_key),
      with_key(right_key),
    ]

    replies = bodies.map(body => otto.post("/studies", body))
    expect replies.map(reply => reply.status()) == [403, 400, 400, 201, 409]

    // No hash of the request was kept to tell a repeat by, but it begins no second study.
    expect is_refused(replies[4], 409, "already_done")
    expect otto.get("/studies").int_at("items.size") == 1

    wait(minute)
    expect not replies.any(reply => reply.contains(right_key))
    expect since.places_reached(right_key) == [] and not since.output().contains(right_key)
    expect count_writes_containing(right_key) == 0 and count_writes_containing("Gaze") > 0
  })
}

test "with no key set, a repeated request gets its first reply" {
  with_server(() => {
    otto = sign_up("otto").with_header("idempotency-key", "first-study")
    first = created(otto.post("/studies", `{"title":"Gaze"}`))
    expect created(otto.post("/studies", `{"title":"Gaze"}`)) == first
  })
}
