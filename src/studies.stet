// A researcher's studies.
import error
import json { Json, RawJson }
import settings
import server/http { Created, Reply, Request, Response, SignedIn }
import server/verbs { Verbs }
import ./access
import ./codes
import ./items { Account }
import ./paging { Listing, Wanted }
import ./room
import ./saving
import ./state { database, Study, Title }
import ./study_key { StudyKey }

const max_studies = 20

pub fn add_routes(edit router: http.Router<Text>) {
  // A request with an idempotency key would have its hash saved, and the study key is part of that.
  has_secret = settings.Given<StudyKey>.get().is_set()
  saving.routes(edit router, group => {
    group.with(http.Options { sensitive: has_secret }, inner => inner.write("POST /studies", begin))
  })

  router.read("GET /studies", list)
  router.read("GET /studies/:study", show)
}

// `key` may be any JSON, since it's ignored on a server that has none.
data NewStudy is Json { title: Title, key: RawJson? = none }
data StudyView is Json { id: Text, title: Text }

fn NewStudy.sent_key(self) -> Text? { json.try_decode<Text>((try @key).text()) }

fn begin(caller: SignedIn<Text>, request: Request, new: NewStudy) -> Response {
  claim before room.write(_, _, _) {
    any access.check_approved(sent) returned _ { sent == new.sent_key() }
  }

  access.check_approved(new.sent_key())
  room.write(request, caller, (state, tx) => {
    if state.studies.count_by(it => it.researcher, tx.user_id) >= max_studies {
      fail error.conflict("An account can run {max_studies} studies.", code: "over_quota")
    }

    id = tx.new_id()
    member = tx.members.get(tx.user_id) else panic("the caller is a member")
    researcher = Account { id: tx.user_id, name: member.name }
    state.studies.insert(id, Study { researcher, title: new.title, code_key: codes.new_key() })
    Created(StudyView { id, title: new.title }).respond()
  })
}

fn list(caller: SignedIn<Text>, request: Request, wanted: Wanted) -> Listing<StudyView> {
  database.read(request, state => {
    rows = state.studies.all_with_key(it => it.researcher, caller.id)
    paging.listing(rows.page(wanted.from, wanted.limit, (id, study) => {
      StudyView { id, title: study.title }
    }))
  })
}

fn show(caller: SignedIn<Text>, request: Request, study: Str) -> StudyView {
  database.read(request, state => {
    researcher = access.researcher(state, caller, study)
    StudyView { id: study, title: state.study(researcher.study).title }
  })
}
