// Steps that the scenes share. A scene runs the real server on a simulated network, disk and clock.
import json
import server/scenarios { Reply, TestClient, anonymous, as_user, stored_rows }
import ./main
import ./permitted { Use }

pub fn with_server(scene: fn()) { scenarios.run(main.main, scene) }

pub fn sign_up(name: Str) -> TestClient {
  as_user(name).with_login(anonymous().post("/join", "name={name}&password={name}+password", :form))
}

pub fn log_in(name: Str) -> TestClient {
  as_user(name)
    .with_login(anonymous().post("/login", "name={name}&password={name}+password", :form))
}

// The id of what a request created.
pub fn created(reply: Reply) -> Text {
  expect reply.status() == 201
  reply.text_at("id")
}

pub fn is_refused(reply: Reply, status: Int, code: Str) -> Bool {
  reply.status() == status and reply.text_at("error") == code
}

// A collaborator isn't told why, since it may be a recall, a withdrawal or what they were granted.
pub fn is_unavailable(reply: Reply) -> Bool {
  is_refused(reply, 409, "not_permitted")
    and reply.text_at("message") == "This copy isn't available for that use."
}

// ## A study and its volunteers

// A study, and the researcher who runs it.
pub data Lab { name: Text, researcher: TestClient, study: Text }

pub fn open_lab(name: Str = "rita") -> Lab {
  researcher = sign_up(name)
  body = json.object().put("title", "{name}'s study").finish()
  Lab { name, researcher, study: created(researcher.post("/studies", body)) }
}

pub fn Lab.get(self, path: Str) -> Reply { @researcher.get("/studies/{@study}{path}") }

pub fn Lab.post(self, path: Str, body: Str) -> Reply {
  @researcher.post("/studies/{@study}{path}", body)
}

pub fn Lab.delete(self, path: Str) -> Reply { @researcher.delete("/studies/{@study}{path}") }

// The same study, with someone else sending the researcher's requests.
pub fn Lab.as_caller(self, caller: TestClient) -> Lab { Lab { ..self, researcher: caller } }

pub data Volunteer { client: TestClient, study: Text, participant: Int }

// Signs up a volunteer who permits these uses. Their name defaults to "{account} Lindqvist".
pub fn Lab.recruit(
  self,
  account: Str,
  permits: [Use] = [:analyze, :share, :present],
  full_name: Str? = none,
) -> Volunteer {
  client = sign_up(account)
  body =
    json.object().put("account", account).put("name", full_name else "{account} Lindqvist").finish()
  participant = @post("/participants", body).int_at("participant")
  volunteer = Volunteer { client, study: @study, participant }
  expect volunteer.choose(permits).status() == 200
  volunteer
}

pub fn Volunteer.choose(self, permits: [Use]) -> Reply {
  @client.put("/consents/{@study}", json.object().put("uses", copy permits).finish())
}

// Narrows the volunteer's consent to `keeps`, and returns the receipt's id.
pub fn Volunteer.withdraw(self, keeps: [Use] = []) -> Text { @choose(keeps).text_at("receipt.id") }

pub fn Volunteer.receipt(self, id: Str) -> Reply { @client.get("/consents/{@study}/receipts/{id}") }

// ## What the researcher does
// `record`, `derive` and `share` expect success, and return an id. The others return the reply.

pub fn Lab.record(self, volunteer: Volunteer) -> Text {
  body = json.object()
    .put("title", "{@name}'s session")
    .put("participant", volunteer.participant)
    .finish()
  created(@post("/recordings", body))
}

pub fn Lab.try_derive(
  self,
  sources: [Text],
  wanted: List<Use>? = none,
  is_separable: Bool = false,
) -> Reply {
  var body = json.object().put("title", "{@name}'s fixations").put("sources", copy sources)
  if is_separable { body = body.put("separable", true) }
  if wanted is some(listed) { body = body.put("uses", listed) }
  @post("/datasets", body.finish())
}

pub fn Lab.derive(self, sources: [Text], wanted: List<Use>? = none) -> Text {
  created(@try_derive(sources, wanted))
}

pub fn Lab.derive_separable(self, sources: [Text], csv: Str? = none) -> Text {
  dataset = created(@try_derive(sources, is_separable: true))
  if csv is some(text) { expect @upload(dataset, text).status() == 204 }
  dataset
}

pub fn Lab.confirm(self, id: Str, keeps: [Use] = []) -> Reply {
  @post("/orders/{id}/confirmation", json.object().put("keeps", copy keeps).finish())
}

pub fn Lab.try_share(
  self,
  dataset: Str,
  collaborator: Str,
  granted: [Use] = [:analyze],
  title: Str = "Gaze table",
) -> Reply {
  body = json.object()
    .put("title", title)
    .put("dataset", dataset)
    .put("collaborator", collaborator)
    .put("uses", copy granted)
  @post("/copies", body.finish())
}

pub fn Lab.share(self, dataset: Str, collaborator: Str, granted: [Use] = [:analyze]) -> Text {
  created(@try_share(dataset, collaborator, granted))
}

pub fn Lab.recall(self, id: Str) -> Reply { @post("/copies/{id}/recall", "") }

pub fn Lab.undo_recall(self, id: Str) -> Reply { @delete("/copies/{id}/recall") }

pub fn Lab.upload(self, dataset: Str, csv: Str) -> Reply {
  @researcher.put("/studies/{@study}/datasets/{dataset}/table", csv, :text)
}

pub fn Lab.download(self, dataset: Str, use: Use) -> Reply {
  @get("/datasets/{dataset}/table?use={use.name}")
}

pub fn Lab.replace(self, dataset: Str, sources: [Text]) -> Reply {
  body = json.object()
    .put("title", "{@name}'s rebuild")
    .put("sources", copy sources)
    .put("replaces", dataset)
  @post("/datasets", body.finish())
}

pub fn Lab.run(self, dataset: Str, wanted: List<Use>? = none) -> Reply {
  var body = json.object()
  if wanted is some(listed) { body = body.put("uses", listed) }
  @post("/rebuilds/{dataset}/run", body.finish())
}

pub fn Lab.waive(self, dataset: Str) -> Reply { @delete("/rebuilds/{dataset}") }

// ## The cast

// Vera, Umar and Lena are participants 1, 2 and 3 in Rita's study. Each permits every use, and has
// a recording. Cleo and Carl are collaborators, who have been given nothing yet.
pub data Cast {
  lab: Lab,
  vera: Volunteer,
  umar: Volunteer,
  lena: Volunteer,
  cleo: TestClient,
  carl: TestClient,
  recordings: List<Text>,
}

pub fn open_cast() -> Cast {
  (lab, cleo, carl) = (open_lab(), sign_up("cleo"), sign_up("carl"))
  vera = lab.recruit("vberg", full_name: "Vera Berg")
  umar = lab.recruit("omar77", full_name: "Umar Said")
  lena = lab.recruit("lkim", full_name: "Lena Kim")
  recordings: List<Text> = [lab.record(vera), lab.record(umar), lab.record(lena)]
  Cast { lab, vera, umar, lena, cleo, carl, recordings }
}

// The cast, once Rita has shared their data. `dataset` is separable, and is made from all three
// recordings. Cleo has a copy of it for analysis, and Carl a later one for talks too.
pub data Shared {
  lab: Lab,
  vera: Volunteer,
  umar: Volunteer,
  lena: Volunteer,
  cleo: TestClient,
  carl: TestClient,
  recordings: List<Text>,
  dataset: Text,
  cleos: Text,
  carls: Text,
}

pub const samples = "participant,x\n2,0.2\n1,0.4\n3,0.3\n2,0.6\n1,0.1\n"
pub const two_rows = "participant,x\n1,0.5\n2,0.25\n"

pub fn open_shared(csv: Str = samples) -> Shared {
  Cast { lab, vera, umar, lena, cleo, carl, recordings } = open_cast()
  dataset = lab.derive_separable(recordings, csv)
  (cleos, carls) = (lab.share(dataset, "cleo"), lab.share(dataset, "carl", [:analyze, :present]))
  Shared { lab, vera, umar, lena, cleo, carl, recordings, dataset, cleos, carls }
}

// ## What's shown and stored

// What an item may be used for, as JSON.
pub fn Lab.uses_of(self, id: Str) -> Text { @get("/items/{id}").json_at("uses") }

pub fn Lab.status_of(self, id: Str) -> Text { @get("/items/{id}").text_at("status") }

// All that a write could change: each of the study's lists, and whether this dataset has a table.
pub fn Lab.all_shown(self, dataset: Str) -> List<Text> {
  lists: List<Text> = ["participants", "items", "orders", "rebuilds", "withdrawals", "publications"]
  lists.map(list => @get("/{list}").body) + ["{@download(dataset, :analyze).status()}"]
}

// The participants who have a portion of this dataset in the store.
pub fn kept_in(dataset: Str) -> List<Int> {
  stored_rows("shelf.portions").filter(row => row.key.contains(dataset)).map(row => {
    json.parse(row.value).at("participant").int() catch _ { panic("a portion has a participant") }
  })
}

// Whether the store has any part of this dataset's table.
pub fn is_shelved(dataset: Str) -> Bool {
  stored_rows().any(row => row.table.starts_with("shelf") and row.key.contains(dataset))
}
