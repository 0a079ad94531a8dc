// The routes for each destination's rules and schedules.
import error
import json { Json }
import server/http { Request, Response, SignedIn, Staff }
import server/verbs { Verbs }
import ./accounts
import ./paging
import ./protocol { Name, Protocol }
import ./signature { Signature }
import ./state { database, Destination }

pub fn add_routes(edit router: http.Router<Text>) {
  router.read("GET /destinations", list)
  router.read("GET /destinations/:name", show)
  router.write("PUT /destinations/:name", set)
}

data DestinationView is Json { name: Text, protocol: Protocol, entered: Signature }

fn view(name: Str, destination: Destination) -> DestinationView {
  DestinationView { name, protocol: destination.protocol, entered: destination.entered }
}

data Destinations is Json { destinations: List<DestinationView>, next: Text? }

fn list(_: SignedIn<Text>, request: Request, wanted: paging.Wanted) -> Destinations {
  database.read(request, state => {
    page = state.destinations.all().page(wanted.from, wanted.limit, (name, row) => view(name, row))
    Destinations { destinations: page.items, next: page.next }
  })
}

fn show(_: SignedIn<Text>, request: Request, name: Name) -> DestinationView {
  database.read(request, state => view(name, error.found(state.destinations.get(name))))
}

fn set(caller: Staff<Text>, request: Request, name: Name, protocol: Protocol) -> Response {
  database.write(request, caller, (state, tx) => {
    destination = Destination { protocol, entered: accounts.sign(tx) }
    status: u16 = if state.destinations.has(name) { 200 } else { 201 }
    state.destinations.put(name, destination)
    http.json_of(status, view(name, destination))
  })
}
