// Who may use the service. Nobody signs up by themselves.
import server/http { Anyone, NoLimit, Request, Response, SignedIn }
import server/members
import server/saved_state { Tx }
import server/verbs { Verbs }
import ./state { database }

// An officer may also do all that an inspector may.
pub table Role | rank: Int {
  inspector    | 0
  officer      | 1
}

pub fn add_routes(edit router: http.Router<Text>) {
  router.write("POST /logout", log_out)

  // These hash a password, so they get a longer time limit.
  router.with(members.slow, group => { group.write("POST /login", log_in) })
}

// The first officer outranks the others, so that someone can close an officer's account.
pub fn add_first_officer() {
  members.add_admin_from_env("OFFICER_NAME", "OFFICER_PASSWORD", database, Role.officer.rank + 1)
}

// The name that a change is signed with. Names are never changed or used again.
pub fn signer(tx: Tx) -> Text {
  tx.members.get(tx.user_id)?.name else panic("only members make signed changes")
}

// server/members limits the rate of this itself.
fn log_in(_: Anyone<NoLimit>, request: Request) -> Response {
  members.log_in_by_name(request, database)
}

fn log_out(caller: SignedIn<Text>, request: Request) -> Response {
  members.log_out(request, caller, database)
}
