// The deletions and restrictions that a study's withdrawals have ordered.
import json { Json }
import server/http { Request, Response, SignedIn }
import server/verbs { Verbs }
import ./access
import ./items { Action, Kind }
import ./paging { Listing, Wanted }
import ./permitted { Use, Uses }
import ./saving
import ./state { database }

pub fn add_routes(edit router: http.Router<Text>) {
  router.read("GET /studies/:study/orders", list)
  saving.routes(edit router, group => {
    group.write("POST /studies/:study/orders/:id/confirmation", confirm)
  })
}

// An item has at most one open order, which is known by the item's id.
data OrderView is Json {
  id: Text,
  kind: Kind,
  title: Text,
  holder: Text,
  action: Action,
  stops: List<Use>,
  keeps: List<Use>,
}

fn list(
  caller: SignedIn<Text>,
  request: Request,
  study: Str,
  wanted: Wanted,
) -> Listing<OrderView> {
  database.read(request, state => {
    researcher = access.researcher(state, caller, study)
    rows = state.ledger.items.all().under(researcher.study)
    paging.listing(rows.page(wanted.from, wanted.limit, ((_, id), item) => {
      OrderView {
        id,
        kind: item.kind,
        title: item.title,
        holder: item.holder.name,
        action: try item.order(),
        stops: item.held_for.without(item.uses).list(),
        keeps: item.uses.list(),
      }
    }))
  })
}

// `keeps` repeats the order that was carried out, in case a later withdrawal has asked for more.
data Confirmation is Json { keeps: List<Use> }

fn confirm(
  caller: SignedIn<Text>,
  request: Request,
  study: Str,
  id: Str,
  done: Confirmation,
) -> Response {
  database.write(request, caller, (state, tx) => {
    researcher = access.researcher(state, caller, study)
    tx.allow_when_full()
    state.ledger.confirm(researcher.study, id, tx.user_id, Uses.of(done.keeps), tx.now)
    http.empty(204)
  })
}
