import server/scenarios { wait }
import ./agency { add_ticket, hire, id_of, log_work, start_timer, utc, with_agency }
import ./model { Customer, Person, World }

test "the time assigned to clients is the time worked, however the timers overlap" with scenarios {
  with_agency(cast => {
    (sam, acme, bolt) = (cast.sam, cast.acme, cast.bolt)
    _ = log_work(sam, acme.ticket, utc("2027-02-01T23:00"), 120m)
    _ = log_work(sam, acme.ticket, utc("2027-02-01T23:10"), 20m)
    _ = log_work(sam, bolt.ticket, utc("2027-02-01T23:30"), 60m)
    _ = log_work(sam, add_ticket(sam, "Upgrade", [acme.id, bolt.id]), utc("2027-02-02T00:00"), 30m)

    path = "/people/{id_of(sam)}/timesheets/2027-02"
    sheet = sam.get(path)
    expect sheet.int_at("worked_seconds") == 120 * 60
    expect sheet.int_at("seconds_by_client.{acme.id}") == (30 + 15 + 10 + 5 + 30) * 60
    expect sheet.int_at("seconds_by_client.{bolt.id}") == (15 + 10 + 5) * 60
    expect hire(cast.mia, "tia").get(path).status() == 403
  })
}

test "a running timer counts up to now, however old it is" with scenarios {
  with_agency(cast => {
    _ = start_timer(cast.sam, cast.acme.ticket)
    wait(72h)
    sheet = cast.sam.get("/people/{id_of(cast.sam)}/timesheets/2027-03")
    expect sheet.int_at("worked_seconds") / 60 == 72 * 60
  })
}

test "a timesheet agrees with the model" (world: World, person: Person, is_november: Bool) {
  set_time_limit(120s)
  month = if is_november { model.november } else { model.october }
  window = calendar.span_of(Zone.new_utc(), month)
  sheet = timesheet(world.state(), person.name, window, model.origin + world.now.at())
  ticks = world.ticks(person).filter(tick => model.month_of(tick.at) == month)
  expect sheet.worked_seconds == ticks.size
  for customer in Customer.all {
    expect (sheet.seconds_by_client.get(customer.name) else 0)
      == ticks.count(tick => tick.payer == customer)
  }
}
