// The routes for each destination's rules and schedules.
import json { Json }
import server/http { Request, Response, Staff }
import server/verbs { Verbs }
import ./accounts
import ./protocol { Name, Protocol }
import ./state { database, Destination }

pub fn add_routes(edit router: http.Router<Text>) { router.write("PUT /destinations/:name", set) }

data DestinationView is Json { name: Text, protocol: Protocol, set_by: Text, set_at: Moment }

fn view(name: Str, destination: Destination) -> DestinationView {
  Destination { protocol, set_by, set_at } = destination
  DestinationView { name, protocol, set_by, set_at }
}

fn set(caller: Staff<Text>, request: Request, name: Name, protocol: Protocol) -> Response {
  database.write(request, caller, (state, tx) => {
    destination = Destination { protocol, set_by: accounts.signer(tx), set_at: tx.now }
    status: u16 = if state.destinations.has(name) { 200 } else { 201 }
    state.destinations.put(name, destination)
    http.json_of(status, view(name, destination))
  })
}
