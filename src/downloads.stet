// Downloading a table: a dataset's by its researcher, or a copy's by its holder.
import error
import server/http { Request, SignedIn }
import server/verbs { Verbs }
import ./access { Collaborator }
import ./codes
import ./copies
import ./grouping { Grouping }
import ./items { Participant }
import ./permitted { Use }
import ./sheets { Sheet }
import ./shelf { Shelf }
import ./state { database, State }

pub fn add_routes(edit router: http.Router<Text>) {
  router.stream("GET /studies/:study/datasets/:id/table", download_dataset)
  router.stream("GET /copies/:id/table", download_copy)
}

// ## A dataset's table

data Purpose is http.Query { use: Use }

fn download_dataset(
  caller: SignedIn<Text>,
  edit out: http.Stream,
  study: Str,
  id: Str,
  purpose: Purpose,
) {
  claim before Shelf.download(_, _, from, item, use) {
    from == study
      and item == id
      and use == purpose.use
      and any access.researcher(_, by, _) returned granted {
        by.id == caller.id and granted.study == study
      }
  }

  researcher = access.researcher(database.state(), caller, study)
  _ = database.state().ledger.item_of_kind(researcher.study, id, :dataset)
  columns = current_sheet(researcher.study, id, purpose.use).columns
  send_as_uploaded(edit out, researcher.study, id, purpose.use, columns)
}

// Each batch is asked for afresh, so a withdrawal also breaks off a download that's under way.
fn send_as_uploaded(edit out: http.Stream, study: Str, id: Str, use: Use, columns: [Text]) {
  claim before sheets.next_batch(rows, _) {
    last Shelf.download returned released and rows == released.rows
  }

  claim before sheets.next_batch(_, _) { Shelf.download.calls.size > sheets.next_batch.calls.size }

  out.send_with(http.download("{id}.csv", []), to => {
    to.add(sheets.header(columns))
    var sent = 0
    loop {
      batch = sheets.next_batch(current_sheet(study, id, use).rows, sent)
      if batch.is_empty() { break }
      to.add(batch)
      sent += batch.size
    }
  })
}

fn current_sheet(study: Str, id: Str, use: Use) -> Frozen<Sheet> {
  state = database.state()
  state.shelf.download(state.ledger, study, id, use)
}

// ## A copy's table

// A copy's download holds this much of its table at once, and reads all of it for each such part.
const part_bytes = 1 << 20

fn download_copy(caller: SignedIn<Text>, edit out: http.Stream, request: Request, id: Str) {
  claim before Shelf.download(_, _, from, item, use) {
    item == id and use == :share and any access.collaborator(_, by, held) returned granted {
      by.id == caller.id and held == id and granted.study == from
    }
  }

  // A collaborator is sent nothing but a header and recoded rows.
  claim before http.BodyWriter.add(_, bytes) {
    (last sheets.header returned line and bytes == line.bytes)
      or (last sheets.recode returned rows and bytes == rows.bytes)
  }

  claim before sheets.header(shown) {
    any copies.shown_columns returned columns { shown == columns }
  }

  claim before sheets.recode(rows, _) { last sheets.next_batch returned batch and rows == batch }
  claim before sheets.recode(_, table_of_codes) {
    last codes.by_number(_, collaborator_id, _) returned made
      and collaborator_id == caller.id
      and identical(made, table_of_codes)
  }

  // The rows are grouped in the order of the caller's own codes.
  claim before Grouping.new(_, order) {
    last codes.in_order(_, collaborator_id, _) returned sorted
      and collaborator_id == caller.id
      and order == sorted
  }

  collaborator = access.collaborator(database.state(), caller, id)
  columns = database.read(request, state => admit_download(state, collaborator))
  key = database.state().study(collaborator.study).code_key
  own_codes = codes.by_number(key, caller.id, collaborator.item.contributors)
  order = codes.in_order(key, caller.id, collaborator.item.contributors)
  send_grouped(edit out, request, collaborator, columns, order, own_codes)
}

// Refuses a copy's download with the first that applies of `not_permitted`, `no_table` and
// `delete_first`, or else returns the columns to show.
pub fn admit_download(state: State, collaborator: Collaborator) -> List<Text> {
  sheet = collaborator.sheet(state)
  if not state.ledger.are_earlier_copies_deleted(collaborator.study, collaborator.item) {
    fail error.conflict("First delete the copies that this one replaces.", code: "delete_first")
  }

  copies.shown_columns(state, collaborator, sheet.columns)
}

fn send_grouped(
  edit out: http.Stream,
  request: Request,
  collaborator: Collaborator,
  columns: [Text],
  order: [Participant],
  own_codes: Map<Text, Text>,
) {
  claim before send_part(_, _, part, _) {
    any gather_part returned gathered { part == gathered }
  }

  (grouping, size) = database.read(request, state => {
    sheet = collaborator.sheet(state)
    (Grouping(sheet.rows, order), sheet.rows.size)
  })

  out.send_with(http.download("{collaborator.id}.csv", []), to => {
    to.add(sheets.header(columns))
    for from in 0..size by part_bytes {
      part = database.read(request, state => gather_part(state, collaborator, grouping, from))
      send_part(edit to, collaborator, part, own_codes)
    }
  })
}

fn gather_part(state: State, collaborator: Collaborator, grouping: Grouping, from: Size) -> Text {
  claim if succeeds {
    last Shelf.download returned released
      and result == grouping.part(released.rows, from, part_bytes)
  }

  grouping.part(collaborator.sheet(state).rows, from, part_bytes)
}

// These rows were gathered a while ago, so the table is asked for again before each batch of them.
fn send_part(
  edit to: http.BodyWriter,
  collaborator: Collaborator,
  part: Str,
  own_codes: Map<Text, Text>,
) {
  claim before sheets.next_batch(rows, _) { rows == part and last Shelf.download returned _ }
  claim before sheets.next_batch(_, _) { Shelf.download.calls.size > sheets.next_batch.calls.size }

  var sent = 0
  while sent < part.size {
    _ = collaborator.sheet(database.state())
    batch = sheets.next_batch(part, sent)
    to.add(sheets.recode(batch, own_codes))
    sent += batch.size
  }
}
