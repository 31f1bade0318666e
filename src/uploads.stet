// Uploading a dataset's table.
import error
import server/http { Request, Response, SignedIn }
import server/verbs { Verbs }
import ./access { Researcher }
import ./footprint
import ./portions
import ./refusals { names_someone }
import ./room
import ./saving
import ./sheets
import ./state { database }

const max_table_bytes = 16 << 20

pub fn add_routes(edit router: http.Router<Text>) {
  saving.routes(edit router, group => {
    group.with(http.Options { max_body: max_table_bytes }, large => {
      large.write("PUT /studies/:study/datasets/:id/table", upload)
    })
  })
}

fn upload(
  caller: SignedIn<Text>,
  request: Request,
  study: Str,
  id: Str,
  body: http.Body,
) -> Response {
  researcher = access.researcher_before_turn(caller, study)
  is_separable = database.state().ledger.items.get((study, id))?.is_separable == true
  needed = footprint.of_upload(body.bytes.size, is_separable)
  room.in_turn(needed, () => {
    if not room.can_hold(needed) { fail room.none_left() }
    save_table(caller, request, researcher, id, body.bytes)
  })
}

fn save_table(
  caller: SignedIn<Text>,
  request: Request,
  researcher: Researcher,
  id: Str,
  csv: [u8],
) -> Response {
  text = csv.utf8() else fail error.new(422, "The table has to be UTF-8.", code: "bad_table")
  sheet = request.compute(() => Frozen.of(sheets.parse(text)))
  split = database.read(request, state => {
    dataset = state.ledger.items.get((researcher.study, id)) else return []
    if dataset.is_separable { portions.split(sheet, dataset.contributors) } else { [] }
  })

  has_name = database.read(request, state => researcher.finds_name(state, sheet.columns[1..]))
  room.write_in_turn(request, caller, (state, _) => {
    if has_name { fail names_someone() }
    state.shelf.add(state.ledger, researcher.study, id, sheet, split)
    http.empty(204)
  })
}
