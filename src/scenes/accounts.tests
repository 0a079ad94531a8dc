// Logging in and out, and closing accounts.
import server/scenarios { anonymous }
import ../examples { usa }
import ../scenes { Job, add_person, job_without_probes, log_in, start_as, with_server }

with scenarios

test "logging out ends just that token" {
  with_server(() => {
    job = job_without_probes()
    elsewhere = Job { ..job, inspector: log_in("ines") }
    expect job.inspector.post("/logout", "").status() == 204
    expect job.guide().status() == 401 and elsewhere.guide().status() == 200
  })
}

test "a closed account is shut out, and its name isn't used again" {
  with_server(() => {
    (ines, omar) = (add_person("ines"), add_person("omar", "officer"))
    expect omar.delete("/people/olga").status() == 403
    expect omar.delete("/people/ines").status() == 204
    expect ines.get("/destinations").status() == 401

    again = `{"name":"ines","password":"another password","role":"inspector"}`
    expect omar.post("/people", again).status() == 409
    expect log_in("olga").delete("/people/omar").status() == 204
  })
}

test "an officer who's made by a later start can close the first one's account" {
  with_server(() => {
    start_as("pia")
    (olga, pia) = (log_in("olga"), log_in("pia"))
    expect olga.delete("/people/pia").status() == 403
    start_as("olga")
    expect olga.delete("/people/pia").status() == 403
    expect pia.delete("/people/olga").status() == 204
    expect olga.get("/destinations").status() == 401

    // Starting with her name doesn't let her back in.
    start_as("olga")
    expect olga.get("/destinations").status() == 401
    expect anonymous().post("/login", "name=olga&password=olga's+password", :form).status() == 403
  })
}

type Officer = olga | omar | pia | rosa
type Starts = List<Officer> where it.size <= 5

test "after any starts, an officer can close just the accounts that rank below theirs" (
  starts: Starts,
) {
  with_server(() => {
    // These go from the lowest rank to the highest. A start never promotes omar, whom olga added.
    _ = add_person("omar", "officer")
    var ranked: List<Officer> = [:omar, :olga]
    for officer in starts {
      start_as(officer.name)
      ranked.push_unique(officer)
    }

    clients = ranked.map(officer => log_in(officer.name))
    for rank, client in clients {
      for other in ranked[rank..] { expect client.delete("/people/{other}").status() == 403 }
    }

    for rank in 1..ranked.size {
      expect clients[rank].delete("/people/{ranked[rank - 1]}").status() == 204
      expect clients[rank - 1].get("/destinations").status() == 401
    }
  })
}

test "an account that's named by an email address can be closed" {
  with_server(() => {
    omar = add_person("omar@sag.gob.cl", "officer")
    expect log_in("olga").delete("/people/omar@sag.gob.cl").status() == 204
    expect omar.put("/destinations/usa", usa).status() == 401
  })
}

test "a person can replace the password that an officer gave them" {
  with_server(() => {
    change = `{"old_password":"ines's password","new_password":"only ines knows"}`
    expect add_person("ines").post("/password", change).status() == 200
    expect anonymous().post("/login", "name=ines&password=ines's+password", :form).status() == 401
    expect anonymous().post("/login", "name=ines&password=only+ines+knows", :form).status() == 200
  })
}
