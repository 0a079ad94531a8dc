// The routes that take an inspector through a treatment.
import error
import json { Json }
import server/http { Request, Response, SignedIn }
import server/verbs { Verbs }
import ./accounts
import ./guide { Guide }
import ./paging
import ./probes { IceReadings }
import ./protocol { Name }
import ./record { Record }
import ./signature { Signature }
import ./state { database }
import ./stretch { Sample }
import ./treatment { Label, Plan, Status, Treatment }

pub fn add_routes(edit router: http.Router<Text>) {
  router.write("POST /treatments", open)
  router.read("GET /treatments", list)
  router.read("GET /treatments/:id", show)
  router.write("POST /treatments/:id/ice-tests", test_probe)
  router.write("POST /treatments/:id/placements", place_probe)
  router.write("POST /treatments/:id/restart", restart)
  router.write("POST /treatments/:id/switch", switch_schedule)
  router.write("POST /treatments/:id/abandon", abandon)
  router.write("POST /treatments/:id/record", issue_record)
  router.read("GET /treatments/:id/record", show_record)
}

data NewTreatment is Json { lot: Label, fruit: Label, destination: Name, schedule: Name }

fn open(caller: SignedIn<Text>, request: Request, new: NewTreatment) -> Response {
  database.write(request, caller, (state, tx) => {
    found = state.destinations.get(new.destination)
    protocol = error.check_field("destination", found, "isn't a known destination").protocol
    schedule = protocol.schedules.first_where(schedule => schedule.name == new.schedule)
    plan = Plan {
      lot: new.lot,
      fruit: new.fruit,
      destination: new.destination,
      protocol,
      first_schedule: error.check_field("schedule", schedule, "isn't one of the destination's"),
      opened: accounts.sign(tx),
    }

    (id, treatment) = (tx.new_id(), Treatment { plan })
    state.treatments.insert(id, treatment)
    http.json_of(201, guide.describe(id, treatment, state.samples(id, treatment)))
  })
}

data Filter is http.Query { status: Status = :open }
data ListedTreatment { id: Text, lot: Text, fruit: Text, destination: Text, opened: Signature }
data Treatments is Json { treatments: List<ListedTreatment>, next: Text? }

fn list(_: SignedIn<Text>, request: Request, filter: Filter, wanted: paging.Wanted) -> Treatments {
  database.read(request, state => {
    newest_first = state.treatments.all_with_key(it => it.status, filter.status.name).reversed()
    page = newest_first.page(wanted.from, wanted.limit, (id, treatment) => {
      Plan { lot, fruit, destination, opened, .. } = treatment.plan
      ListedTreatment { id, lot, fruit, destination, opened }
    })

    Treatments { treatments: page.items, next: page.next }
  })
}

fn show(_: SignedIn<Text>, request: Request, id: Str) -> Guide {
  database.read(request, state => {
    treatment = error.found(state.treatments.get(id))
    guide.describe(id, treatment, state.samples(id, treatment))
  })
}

// Takes one step of a treatment, and responds with what to do next.
fn take_step(
  caller: SignedIn<Text>,
  request: Request,
  id: Str,
  step: fn(edit Treatment, Signature) fails error.Error,
) -> Response {
  database.write(request, caller, (state, tx) => {
    var treatment = state.open_treatment(id)
    step(edit treatment, accounts.sign(tx))
    state.treatments.put(id, treatment)
    http.json_of(200, guide.describe(id, treatment, state.samples(id, treatment)))
  })
}

data NewIceTest is Json { probe: Name, readings: IceReadings, at: Moment? }

fn test_probe(caller: SignedIn<Text>, request: Request, id: Str, new: NewIceTest) -> Response {
  take_step(caller, request, id, (treatment, entered) => {
    at = new.at else entered.at
    treatment.probes.add_test(treatment.plan.protocol, new.probe, new.readings, at, entered)
  })
}

data NewPlacement is Json { position: Name, probe: Name, at: Moment? }

fn place_probe(caller: SignedIn<Text>, request: Request, id: Str, new: NewPlacement) -> Response {
  take_step(caller, request, id, (treatment, entered) => {
    at = new.at else entered.at
    treatment.probes.place(treatment.plan.protocol, new.position, new.probe, at, entered)
  })
}

// Like `take_step`. A decision doesn't alter the samples, so they're only worked out once.
fn decide(
  caller: SignedIn<Text>,
  request: Request,
  id: Str,
  choose: fn(edit Treatment, [Sample], Signature) fails error.Error,
) -> Response {
  database.write(request, caller, (state, tx) => {
    var treatment = state.open_treatment(id)
    samples = state.samples(id, treatment)
    choose(edit treatment, samples, accounts.sign(tx))
    state.treatments.put(id, treatment)
    http.json_of(200, guide.describe(id, treatment, samples))
  })
}

fn restart(caller: SignedIn<Text>, request: Request, id: Str) -> Response {
  decide(caller, request, id, (treatment, samples, entered) => treatment.restart(samples, entered))
}

data Switch is Json { schedule: Name }

fn switch_schedule(caller: SignedIn<Text>, request: Request, id: Str, to: Switch) -> Response {
  decide(caller, request, id, (treatment, samples, entered) => {
    treatment.switch_to(to.schedule, samples, entered)
  })
}

data Abandon is Json { reason: Label }

fn abandon(caller: SignedIn<Text>, request: Request, id: Str, why: Abandon) -> Response {
  take_step(caller, request, id, (treatment, entered) => treatment.abandon(why.reason, entered))
}

fn issue_record(caller: SignedIn<Text>, request: Request, id: Str) -> Response {
  database.write(request, caller, (state, tx) => {
    var treatment = state.open_treatment(id)
    issued = state.record_for(id, treatment, accounts.sign(tx))
    treatment.status = :recorded
    state.treatments.put(id, treatment)
    state.records.insert(id, issued)
    http.json_of(201, issued)
  })
}

fn show_record(_: SignedIn<Text>, request: Request, id: Str) -> Record {
  database.read(request, state => error.found(state.records.get(id)))
}
