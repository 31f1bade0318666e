// Signing up and logging in. Researchers, volunteers and collaborators all have the same kind of
// account. There's no route to delete one, since consents and confirmations have to outlast it.
import error
import server/http { Anyone, NoLimit, Request, Response, SignedIn }
import server/members
import server/saved_state { Tx }
import server/verbs { Verbs }
import ./saving
import ./state { database }

pub fn add_routes(edit router: http.Router<Text>) {
  saving.routes(edit router, group => {
    group.write("POST /logout", log_out)

    // These hash a password, so they get a longer time limit.
    group.with(members.slow, slow => {
      slow.write("POST /join", join)
      slow.write("POST /login", log_in)
    })
  })
}

// server/members limits the rate of these two itself.
fn join(_: Anyone<NoLimit>, request: Request) -> Response {
  members.sign_up_by_name(request, database)
}

fn log_in(_: Anyone<NoLimit>, request: Request) -> Response {
  members.log_in_by_name(request, database)
}

fn log_out(caller: SignedIn<Text>, request: Request) -> Response {
  members.log_out(request, caller, database)
}

// The account that a researcher has named as a volunteer or a collaborator.
pub fn named(tx: Tx, name: Str) -> members.Member {
  tx.members.by_name(name)
    else fail error.new(422, "No account has that name.", code: "no_such_account")
}
