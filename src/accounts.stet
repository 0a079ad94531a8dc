// Who may use the service. Nobody signs up by themselves.
import error
import json { Json }
import server/account { Password }
import server/http { Anyone, NoLimit, Request, Response, SignedIn, Staff }
import server/members
import server/saved_state { Tx }
import server/verbs { Verbs }
import ./signature { Signature }
import ./state { database }

// An officer may also do all that an inspector may.
pub table Role | rank: Int {
  inspector    | 0
  officer      | 1
}

pub fn add_routes(edit router: http.Router<Text>) {
  router.write("POST /logout", log_out)
  router.write("DELETE /people/:name", close_account)

  // These hash a password, so they get a longer time limit.
  router.with(members.slow, group => {
    group.write("POST /login", log_in)
    group.write("POST /password", change_password)
    group.write("POST /people", add_person)
  })
}

// Adds an account if OFFICER_NAME is new. It outranks all the others, so that it can close them.
pub fn add_chief_officer() {
  var highest = Role.officer.rank
  for member in database.members().list().items { highest = max(highest, member.role) }
  members.add_admin_from_env("OFFICER_NAME", "OFFICER_PASSWORD", database, highest + 1)
}

// A name is enough to tell who it was, since names are never changed or used again.
pub fn sign(tx: Tx) -> Signature {
  member = tx.members.get(tx.user_id) else panic("only members make signed changes")
  Signature { by: member.name, at: tx.now }
}

// server/members limits the rate of this itself.
fn log_in(_: Anyone<NoLimit>, request: Request) -> Response {
  members.log_in_by_name(request, database)
}

fn log_out(caller: SignedIn<Text>, request: Request) -> Response {
  members.log_out(request, caller, database)
}

data NewPassword is Json { old_password: Password, new_password: Password }

fn change_password(caller: SignedIn<Text>, request: Request, sent: NewPassword) -> Response {
  members.new_password(
    request,
    caller,
    sent.old_password,
    sent.new_password,
    database,
    (_, member) => member.to_response(),
  )
}

data NewPerson is Json { name: Text, password: Text, role: Role }
data Person is Json { name: Text, role: Role }

fn add_person(caller: Staff<Text>, request: Request, new: NewPerson) -> Response {
  password = members.hash_password(new.password, database)
  database.write(request, caller, (_, tx) => {
    member = members.add_account(edit tx, new.name, password, database)
    members.set_role(edit tx, member.id, new.role.rank, members.as_staff(caller), database)
    http.json_of(201, Person { name: member.name, role: new.role })
  })
}

// The account is kept, so that nobody else can take a name that's on a record.
fn close_account(caller: Staff<Text>, request: Request, name: Str) -> Response {
  database.write(request, caller, (_, tx) => {
    // `by_name` skips an email address that nobody has confirmed, and none is confirmed here.
    member = error.found(tx.members.any_by_name(name))
    members.disable(edit tx, member.id, members.as_staff(caller), database)
    http.empty(204)
  })
}
