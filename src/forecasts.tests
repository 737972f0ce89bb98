import server/scenarios
import ./agency {
  add_account, add_client, add_ticket, add_timer, hire, log_in, log_work, minutes_in, set_clock,
  set_estimate, utc, with_agency, with_server,
}
import ./billing/contracts { Contract, Rounding }
import ./billing/spans
import ./billing/stakes { Share }
import ./model { Customer, Job, Person, World }
import ./october { Acme, with_october }
import ./state { Client, Ticket, Timer }

test "a forecast counts the client's share of what's left of each estimate" with scenarios {
  with_agency(cast => {
    (sam, acme) = (cast.sam, cast.acme)
    upgrade = add_ticket(sam, "Upgrade", [acme.id, cast.bolt.id])
    _ = sam.patch("/tickets/{upgrade}", `{"estimate_minutes":180}`)
    _ = sam.patch("/tickets/{acme.ticket}", `{"estimate_minutes":5}`)
    _ = log_work(sam, upgrade, utc("2027-02-01T09:00"), 60m)
    _ = log_work(sam, upgrade, utc("2027-03-01T07:00"), 60m)
    _ = log_work(sam, acme.ticket, utc("2027-03-01T07:00"), 60m)

    reply = sam.get("/clients/{acme.id}/forecast")
    expect reply.int_at("charged_minutes") == 22 + 45  // 15 and 30 minutes, after hours
    expect reply.int_at("estimated_minutes") == (180 - 60 - 30) / 2
    expect reply.text_at("outlook") == "near_retainer"
  })
}

test "written-off work leaves the projection, and still uses up its estimate" with scenarios {
  with_october(acme => {
    (mia, account) = (acme.mia, add_account(acme.mia, "Cora", `{"retainer_minutes":600}`))
    (cora, path) = (Acme { ..acme, id: account.id }, "/clients/{account.id}/forecast")
    figures = "charged written_off estimated projected"
    _ = mia.patch("/tickets/{account.ticket}", `{"estimate_minutes":540}`)
    timer = add_timer(acme.sam, account.ticket, utc("2027-01-04T09:00"), 480m)
    expect minutes_in(mia.get(path), figures) == [480, 0, 60, 540]
    expect mia.get("/warnings").text_at("items.0.outlook") == "near_retainer"

    _ = cora.write_off("2027-01", account.ticket, 120)
    expect minutes_in(mia.get(path), figures) == [480, 120, 60, 420]
    expect mia.get(path).text_at("outlook") == "on_track"
    expect mia.get("/warnings").int_at("items.size") == 0

    // A write-off with no charges behind it can't hide an estimate.
    _ = mia.delete("/timers/{timer}")
    expect minutes_in(mia.get(path), figures) == [0, 0, 540, 540]
  })
}

test "a warning comes before half-done jobs outrun the retainer, however they're rounded"
    with scenarios {
  (rounding, increment_minutes, retainer_minutes, jobs, estimate, worked, figures) = each(
    (Rounding.down, 60, 600, 12, 60, 59, [0, 720, 720]),
    (Rounding.nearest, 60, 600, 12, 45, 20, [0, 720, 720]),
    (Rounding.down, 15, 300, 7, 45, 20, [105, 210, 315]),
    (Rounding.up, 15, 300, 7, 45, 20, [210, 210, 420]),
  )

  with_server(() => {
    set_clock(utc("2027-01-08T12:00"))
    mia = log_in("mia")
    acme = add_client(mia, "Acme", json.encode(Contract {
      retainer_minutes,
      increment_minutes,
      rounding,
    }))

    for i in 0..jobs {
      ticket = add_ticket(mia, "Job {i}", [acme])
      set_estimate(mia, ticket, estimate)
      _ = add_timer(hire(mia, "person{i}"), ticket, utc("2027-01-04T10:00"), 1m * worked)
    }

    reply = mia.get("/clients/{acme}/forecast")
    expect minutes_in(reply, "charged estimated projected") == figures
    expect reply.text_at("outlook") == "over_retainer"
    expect mia.get("/warnings").json_at("items.0") == reply.body
  })
}

test "what's left joins the block this month to which it would add the most" with scenarios {
  with_server(() => {
    set_clock(utc("2027-02-08T12:00"))
    mia = log_in("mia")
    terms = Contract {
      retainer_minutes: 600,
      increment_minutes: 60,
      rounding: :down,
      after_hours_percent: 200,
    }

    acme = add_account(mia, "Acme", json.encode(terms))
    (sam, tia) = (hire(mia, "sam"), hire(mia, "tia"))
    (day, estimate, estimated) = each(("02-01", 90, 60), ("02-01", 50, 0), ("01-04", 90, 0))
    set_estimate(mia, acme.ticket, estimate)
    timers = [
      log_work(tia, acme.ticket, utc("2027-{day}T10:00"), 40m),
      log_work(sam, acme.ticket, utc("2027-{day}T11:00"), 10m),
    ]
    path = "/clients/{acme.id}/forecast"
    expect minutes_in(mia.get(path), "charged estimated") == [0, estimated]

    // The block's time after hours keeps its rate.
    for timer in timers { _ = mia.delete("/timers/{timer.text_at("id")}") }
    set_estimate(mia, acme.ticket, 60)
    _ = log_work(sam, acme.ticket, utc("2027-02-01T08:30"), 30m)
    expect minutes_in(mia.get(path), "charged estimated") == [0, 90]

    // Only a person's latest block counts.
    _ = log_work(sam, acme.ticket, utc("2027-02-02T10:00"), 5m)
    set_estimate(mia, acme.ticket, 65)
    expect minutes_in(mia.get(path), "charged estimated") == [0, 0]
  })
}

// README.md lists this among the limits.
test "a forecast falls short if several people each finish part of one ticket" with scenarios {
  with_server(() => {
    set_clock(utc("2027-01-08T12:00"))
    mia = log_in("mia")
    terms = `{"retainer_minutes":600,"increment_minutes":60,"rounding":"down"}`
    acme = add_account(mia, "Acme", terms)
    people = List.filled_by(12, i => hire(mia, "person{i}"))
    path = "/clients/{acme.id}/forecast"

    set_estimate(mia, acme.ticket, 720)
    expect minutes_in(mia.get(path), "charged estimated") == [0, 720]
    expect mia.get(path).text_at("outlook") == "over_retainer"

    for person in people {
      _ = add_timer(person, acme.ticket, utc("2027-01-04T10:00"), 59m)
    }

    expect minutes_in(mia.get(path), "charged estimated") == [0, 60]
    expect mia.get(path).text_at("outlook") == "on_track"

    for person in people {
      _ = add_timer(person, acme.ticket, utc("2027-01-04T10:59"), 1m)
    }

    expect minutes_in(mia.get(path), "charged estimated") == [720, 0]
    expect mia.get(path).text_at("outlook") == "over_retainer"
  })
}

type FewMinutes = Int where 0 <= it <= 180

// Two people, who have no other job, have each done some of it, and one of them will do the rest.
data HalfDone {
  done: [FewMinutes; 2],
  left: FewMinutes,
  finisher: Person,
  takes_break: Bool,
  is_rush: Bool,
  is_shared: Bool,
}

// Monday 2027-01-04 at 10:00 UTC, so the work that's done may have begun before the office opened.
const monday = 1_799_056_800

test "finishing every estimate in office hours is charged no more than was projected" (
  drawn: Contract,
  jobs: [HalfDone; 3],
) {
  // A shared ticket under `exact` may fall short by a minute, as README.md's limits say.
  first_contract = Contract {
    ..drawn,
    shared_work: :rounded,
    office_hours: calendar.OfficeHours {},
  }

  var state = State {}, rest = List<Timer>()
  for name in ["acme", "bolt"] {
    state.clients.put(name, Client {
      name,
      account_manager: "mia",
      time_zone: "UTC",
      first_contract,
    })
  }

  for i, job in jobs {
    ticket = "job {i}"
    shares = ["acme", "bolt"].first_items(if job.is_shared { 2 } else { 1 })
      .map(client => Share { client })
    estimate_minutes = job.done.sum() + job.left
    state.tickets.put(ticket, Ticket {
      title: ticket,
      shares,
      is_rush: job.is_rush,
      estimate_minutes,
    })

    for person in Person.all {
      from = monday - job.done[Int(person)] * 60
      state.timers.put("{person} {i}", Timer { person: "{person} {i}", ticket, from, to: monday })
    }

    from = monday + if job.takes_break { 2 * spans.day_seconds } else { 0 }
    rest.push(Timer { person: "{job.finisher} {i}", ticket, from, to: from + job.left * 60 })
  }

  projected = for_clients(state, ["acme"], Moment.from_seconds(monday))["acme"].projected_minutes
  for timer in rest { state.timers.put(timer.ticket, timer) }
  finished = for_clients(state, ["acme"], Moment.from_seconds(monday) + 72h)["acme"]
  expect finished.estimated_minutes == 0 and finished.charged_minutes <= projected
}

type Estimate = Int where 0 <= it <= 3_000
data Plan { minutes: Estimate, is_done: Bool }

test "a forecast agrees with the model" (
  world: World,
  plans: [Plan; 4],
  customer: Customer,
  is_alone: Bool,
) {
  set_time_limit(120s)
  (now, ticks) = (world.now.at(), Person.all.flat_map(person => world.ticks(person)))
  month = customer.month_at(now)
  contract = world.contract(customer, month)
  var state = world.state(), estimated = 0
  for job in Job.all {
    Plan { minutes, is_done } = plans[Int(job)]
    _ = state.tickets.update(job.name, ticket => {
      (ticket.estimate_minutes, ticket.is_done) = (minutes, is_done)
    })

    if is_done { continue }
    left = max(minutes * 60 - ticks.count(tick => tick.job == job and tick.at < now), 0)
    part = left * job.sites[Int(customer)] / job.sites.sum()
    alone = job.rounded_minutes(part, contract) * job.percent(contract) / 100
    estimated += max(alone, world.most_added(customer, month, job, part))
  }

  charged = world.lines(customer, month).sum(line => line.charge.charged_minutes)

  // As in a page of warnings, the work may have been read for other clients too.
  clients = Customer.all.filter(client => client == customer or not is_alone)
  ids: List<Text> = clients.map(client => client.name)
  found = for_clients(state, ids, Moment.from_seconds(model.origin + now))[customer.name]
  expect (found.month, found.charged_minutes, found.estimated_minutes)
    == (month, charged, estimated)
  expect found.outlook == outlooks.outlook(charged + estimated, contract, 0)
}
