import tasks
import server/scenarios { move_clock, Reply, TestClient, wait }
import ./agency {
  add_account, add_client, add_ticket, add_timer, after_long_day_in_2031, close_month, column,
  contact_of, hire, id_of, is_conflict, log_in, log_work, set_clock, set_role, sign_up, start_timer,
  statement_path, stop_timer, timer_body, up_to, utc, with_agency, with_server, write_off_body,
}
import ./billing/stakes { Share }

with scenarios

test "a client sees how raw time became billed time, and nothing of other clients" {
  with_agency(cast => {
    (sam, acme, bolt) = (cast.sam, cast.acme, cast.bolt)
    upgrade = add_ticket(sam, "Upgrade", [acme.id, bolt.id])
    _ = sam.patch("/tickets/{upgrade}", `{"is_rush":true}`)
    _ = log_work(sam, acme.ticket, utc("2027-02-01T10:00"), 20m)
    _ = log_work(sam, bolt.ticket, utc("2027-02-01T10:10"), 15m)
    _ = log_work(sam, acme.ticket, utc("2027-02-01T10:25"), 5m)
    _ = log_work(sam, upgrade, utc("2027-02-01T14:00"), 14m)
    _ = log_work(sam, acme.ticket, utc("2027-02-01T16:45"), 30m)

    reply = cast.ann.get(statement_path(acme.id, "2027-02"))
    expect column(reply, "timer_seconds") == [1_500, 840, 1_800]
    expect column(reply, "overlap_seconds") == [300, 0, 0]
    expect column(reply, "shared_seconds") == [0, 420, 0]
    expect column(reply, "rounded_minutes") == [30, 15, 30]
    expect column(reply, "after_hours_minutes") == [0, 0, 15]
    expect column(reply, "charged_minutes") == [30, 30, 37]
    expect reply.int_at("billed_minutes") == 97
    expect not reply.contains(bolt.id) and not reply.contains(bolt.ticket)

    expect cast.ann.get(statement_path(bolt.id, "2027-02")).status() == 404
    expect column(sam.get(statement_path(bolt.id, "2027-02")), "charged_minutes") == [12, 7]
  })
}

test "a short fix for many sites is divided in proportion, whenever it's done" {
  with_agency(cast => {
    (sam, clients) = (cast.sam, [cast.acme.id, cast.bolt.id])
    shares = clients.map(client => Share { client, sites: 900 })
    ticket =
      sam.post("/tickets", json.object().put("title", "Patch").put("shares", shares).finish())
    _ = log_work(sam, ticket.text_at("id"), utc(each("2027-02-01T10:00", "2027-02-01T10:15")), 15m)
    for client in clients {
      expect column(sam.get(statement_path(client, "2027-02")), "worked_seconds") == [450]
    }
  })
}

test "a shared fix is charged to the minute, except to a client who chose to have it rounded" {
  with_server(() => {
    (mia, plain) = (log_in("mia"), `{"retainer_minutes":600}`)
    (terms, minutes) = each((plain, 1), (`{"retainer_minutes":600,"shared_work":"rounded"}`, 15))
    clients =
      List.filled_by(20, i => add_client(mia, "Shop {i}", if i == 0 { terms } else { plain }))
    _ = log_work(mia, add_ticket(mia, "Patch", clients), utc("2027-01-04T10:00"), 20m)
    for i, client in clients {
      expect mia.get(statement_path(client, "2027-01")).int_at("charged_minutes")
        == if i == 0 { minutes } else { 1 }
    }
  })
}

// Logs some jobs, the first at 10:00 on 2026-10-05. The people take turns.
fn log_jobs(
  people: [TestClient],
  ticket: Str,
  count: Int,
  length: Duration,
  period: Duration,
) -> List<Text> {
  List.filled_by(count, i => {
    add_timer(people[i % people.size], ticket, utc("2026-10-05T10:00") + period * i, length)
  })
}

fn sixty_clients(manager: TestClient) -> List<Text> {
  List.filled_by(60, i => add_client(manager, "Client {i}", `{"retainer_minutes":600}`))
}

test "widely shared work isn't free" {
  with_server(() => {
    mia = log_in("mia")
    clients = sixty_clients(mia)
    _ = log_jobs([mia], add_ticket(mia, "Patch", clients), 120, 25m, 2h)
    for client in clients {
      expect mia.get(statement_path(client, "2026-10")).int_at("charged_minutes") == 50
    }
  })
}

test "a client's parts of one shared ticket add up over the month, whoever worked" {
  with_server(() => {
    mia = log_in("mia")
    (clients, people) = (sixty_clients(mia), [hire(mia, "sam"), hire(mia, "tia")])
    timers = log_jobs(people, add_ticket(mia, "Patch", clients), 5, 25m, 24h)
    for client in clients {
      reply = mia.get(statement_path(client, "2026-10"))
      expect column(reply, "worked_seconds") == [25, 25, 25, 25, 25]
      expect column(reply, "rounded_minutes") == [0, 1, 0, 1, 0]
      expect column(reply, "charged_minutes") == [0, 1, 0, 1, 0]
    }

    expect mia.delete("/timers/{timers[0]}").status() == 204
    expect column(mia.get(statement_path(clients[0], "2026-10")), "charged_minutes") == [0, 1, 0, 1]

    _ = log_jobs(people, add_ticket(mia, "Other", clients), 1, 25m, 24h)
    expect column(mia.get(statement_path(clients[0], "2026-10")), "charged_minutes")
      == [0, 0, 1, 0, 1]
  })
}

test "half a minute of a running total goes up, and a rounded contract has no such total" {
  with_server(() => {
    mia = log_in("mia")
    acme = add_client(mia, "Acme", `{"retainer_minutes":600}`)
    bolt = add_client(mia, "Bolt", `{"retainer_minutes":600,"shared_work":"rounded"}`)
    _ = log_jobs([mia], add_ticket(mia, "Fix", [acme, bolt]), 3, 3m, 24h)
    expect column(mia.get(statement_path(acme, "2026-10")), "worked_seconds") == [90, 90, 90]
    expect column(mia.get(statement_path(acme, "2026-10")), "charged_minutes") == [2, 1, 2]
    expect column(mia.get(statement_path(bolt, "2026-10")), "charged_minutes") == [15, 15, 15]
  })
}

test "a running total is rounded before its rate, and begins again each month" {
  with_server(() => {
    mia = log_in("mia")
    acme = add_client(mia, "Acme", `{"retainer_minutes":600,"rush_percent":200}`)
    bolt = add_client(mia, "Bolt", `{"retainer_minutes":600}`)
    fix = add_ticket(mia, "Fix", [acme, bolt])
    _ = mia.patch("/tickets/{fix}", `{"is_rush":true}`)
    for day in ["10-05", "10-06", "10-07", "11-02"] {
      _ = add_timer(mia, fix, utc("2026-{day}T10:00"), 3m)
    }

    october = statement_path(acme, "2026-10")
    expect column(mia.get(october), "rounded_minutes") == [2, 1, 2]
    expect column(mia.get(october), "charged_minutes") == [4, 2, 4]
    expect column(mia.get(statement_path(bolt, "2026-10")), "charged_minutes") == [2, 1, 2]

    november = mia.get(statement_path(acme, "2026-11"))
    expect column(november, "rounded_minutes") == [2] and column(november, "charged_minutes") == [4]

    expect mia.post("{october}/write-offs", write_off_body(fix, 5)).status() == 201
    expect column(mia.get(october), "written_off_minutes") == [0, 1, 4]
  })
}

test "work is divided between months at the client's midnight" {
  with_agency(cast => {
    kobe = add_account(cast.mia, "Kobe", `{"retainer_minutes":600}`, "Asia/Tokyo")
    _ = log_work(cast.sam, kobe.ticket, utc("2027-02-28T14:45"), 60m)
    expect cast.sam.get(statement_path(kobe.id, "2027-02")).int_at("billed_minutes") == 15
    expect cast.sam.get(statement_path(kobe.id, "2027-03")).int_at("billed_minutes") == 45
  })
}

test "an amendment applies from its month on" {
  with_agency(cast => {
    path = "/clients/{cast.acme.id}"
    _ = cast.mia.put("{path}/contracts/2027-04", `{"retainer_minutes":4}`)
    _ = cast.mia.put("{path}/contracts/2027-06", `{"retainer_minutes":6}`)
    replies =
      [3, 4, 5, 6, 7].map(month => cast.ann.get(statement_path(cast.acme.id, "2027-0{month}")))
    expect replies.map(reply => reply.int_at("contract.retainer_minutes")) == [120, 4, 4, 6, 6]
  })
}

test "restarting a timer again and again raises nobody's charge" {
  with_agency(cast => {
    (sam, acme, bolt) = (cast.sam, cast.acme, cast.bolt)
    _ = start_timer(sam, bolt.ticket)
    var timer = start_timer(sam, acme.ticket)
    restarts = each(false, true)
    for _ in 0..10 {
      wait(310s)
      if restarts { _ = stop_timer(sam, timer) }
      wait(50s)
      if restarts { timer = start_timer(sam, acme.ticket) }
    }

    expect column(sam.get(statement_path(acme.id, "2027-03")), "charged_minutes") == [30]
    expect column(sam.get(statement_path(bolt.id, "2027-03")), "charged_minutes") == [30]
  })
}

fn billed_and_held(reply: Reply) -> (Int, Int) {
  (reply.int_at("billed_minutes"), reply.int_at("held_minutes"))
}

test "work beyond the cap is held, and consent releases only what it names" {
  with_agency(cast => {
    (ann, path) = (cast.ann, statement_path(cast.acme.id, "2027-02"))
    _ = log_work(cast.sam, cast.acme.ticket, utc("2027-02-01T09:00"), 240m)
    expect billed_and_held(ann.get(path)) == (180, 60)

    _ = ann.put("{statement_path(cast.acme.id, "2027-03")}/consent", up_to(1_000))
    expect billed_and_held(ann.get(path)) == (180, 60)

    for _ in 0..2 { expect ann.put("{path}/consent", up_to(240)).status() == 200 }
    expect billed_and_held(ann.get(path)) == (240, 0)

    _ = log_work(cast.sam, cast.acme.ticket, utc("2027-02-02T09:00"), 30m)
    expect column(ann.get(path), "held_minutes") == [0, 30]
    expect ann.put("{path}/consent", up_to(239)).text_at("error") == "already_given"
  })
}

test "neither the agency nor another client can consent" {
  with_agency(cast => {
    (mia, path) = (cast.mia, "{statement_path(cast.acme.id, "2027-02")}/consent")
    _ = mia.put("/clients/{cast.acme.id}/contacts/{id_of(mia)}", "")
    callers = [mia, cast.sam, contact_of(mia, cast.bolt.id, "bob")]
    expect callers.map(each => each.put(path, up_to(500)).status()) == [403, 403, 404]
  })
}

test "a contact can take back a removed contact's consent for a future month" {
  with_server(() => {
    mia = log_in("mia")
    acme = add_account(mia, "Acme", `{"retainer_minutes":600,"hard_cap_minutes":900}`)
    (ann, bea) = (contact_of(mia, acme.id, "ann"), contact_of(mia, acme.id, "bea"))
    path = "{statement_path(acme.id, "2031-03")}/consent"
    given = Record { up_to_minutes: 6_000, given_by: id_of(ann), vouched_by: id_of(mia) }
    lowered = Record { ..given, up_to_minutes: 0, given_by: id_of(bea) }
    expect ann.put(path, up_to(6_000)).status() == 200
    expect mia.delete("/clients/{acme.id}/contacts/{id_of(ann)}").status() == 204
    expect [mia, ann, bea].map(each => each.put(path, up_to(0)).status()) == [403, 404, 200]

    reply = after_long_day_in_2031(acme)
    expect consents_in(reply) == [given, lowered]
    expect billed_and_held(reply) == (900, 120)
  })
}

// The route and the proved rule both ask `Client.has_begun`, so only a test would see it slip.
test "a consent can be lowered until the client's own midnight" {
  with_server(() => {
    (zone, last_second, midnight) = each(
      ("Pacific/Auckland", "2031-02-28T10:59:59", "2031-02-28T11:00"),
      ("America/New_York", "2031-03-01T04:59:59", "2031-03-01T05:00"),
    )

    set_clock(utc("2031-02-28T10:00"))
    mia = log_in("mia")
    client = add_client(mia, "Acme", `{"retainer_minutes":600}`, zone)
    (ann, path) = (contact_of(mia, client, "ann"), "{statement_path(client, "2031-03")}/consent")
    expect ann.put(path, up_to(6_000)).status() == 200

    set_clock(utc(last_second))
    expect ann.put(path, up_to(2_000)).status() == 200

    set_clock(utc(midnight))
    late = ann.put(path, up_to(1_000))
    expect late.status() == 409 and late.text_at("error") == "already_given"
    expect ann.put(path, up_to(3_000)).status() == 200
  })
}

test "contacts who lower a consent at the same time are all on record" {
  with_agency(cast => {
    path = statement_path(cast.acme.id, "2031-03")
    others = ["bea", "cal"].map(name => contact_of(cast.mia, cast.acme.id, name))
    _ = cast.ann.put("{path}/consent", up_to(6_000))
    replies =
      simulate(only: [], () => tasks.map_index(2, i => others[i].put("{path}/consent", up_to(i))))
    expect replies.all(reply => reply.status() == 200)
    expect consents_in(cast.ann.get(path)).map(each => each.up_to_minutes) is [6_000, 0, 1]
      | [6_000, 1, 0]
  })
}

test "closing a month bills nothing that's held, and consent can still follow" {
  with_agency(cast => {
    (ann, path) = (cast.ann, statement_path(cast.acme.id, "2027-02"))
    _ = log_work(cast.sam, cast.acme.ticket, utc("2027-02-01T09:00"), 240m)
    expect close_month(cast.sam, cast.acme.id, "2027-02").status() == 403
    open = ann.get(path)
    for _ in 0..2 {
      expect close_month(cast.mia, cast.acme.id, "2027-02").status() == 204
    }

    expect ann.get(path).json_at("lines") == open.json_at("lines")
    expect ann.get(path).contains("closed_at") and billed_and_held(ann.get(path)) == (180, 60)
    expect billed_and_held(ann.get(statement_path(cast.acme.id, "2027-03"))) == (0, 0)
    _ = ann.put("{path}/consent", up_to(200))
    expect billed_and_held(ann.get(path)) == (200, 40)
  })
}

test "time in a closed month can't be changed, or assigned again to another client" {
  with_agency(cast => {
    (sam, acme, bolt) = (cast.sam, cast.acme, cast.bolt)
    billed = log_work(sam, acme.ticket, utc("2027-02-01T09:00"), 60m).text_at("id")
    overlapping = log_work(sam, bolt.ticket, utc("2027-02-01T09:00"), 10m).text_at("id")
    _ = close_month(cast.mia, acme.id, "2027-02")
    closed = sam.get(statement_path(acme.id, "2027-02"))

    expect log_work(sam, acme.ticket, utc("2027-02-28T23:59"), 60m).status() == 409
    expect log_work(sam, bolt.ticket, utc("2027-02-01T09:59"), 60m).status() == 409
    expect sam.put("/timers/{billed}", timer_body(acme.ticket, utc("2027-03-01T01:00"), 60m))
        .status()
      == 409
    expect sam.delete("/timers/{overlapping}").status() == 409

    expect log_work(sam, bolt.ticket, utc("2027-02-01T10:00"), 60m).status() == 201
    expect log_work(sam, acme.ticket, utc("2027-01-31T23:00"), 60m).status() == 201
    expect log_work(sam, acme.ticket, utc("2027-03-01T00:00"), 60m).status() == 201
    expect sam.patch("/tickets/{acme.ticket}", `{"title":"Renamed"}`).status() == 200
    expect sam.get(statement_path(acme.id, "2027-02")).body == closed.body
  })
}

test "a closed month keeps its titles, and freezes the whole of a timer that crosses into it" {
  with_server(() => {
    mia = log_in("mia")
    acme = add_client(mia, "Acme", `{"retainer_minutes":600}`)
    (fix, from) = (add_ticket(mia, "Fix", [acme]), utc("2026-11-30T23:30"))
    timer = add_timer(mia, fix, from, 10h)
    expect close_month(mia, acme, "2026-11").status() == 204
    expect is_conflict(mia.put("/timers/{timer}", timer_body(fix, from, 1h)), "conflict")
    expect mia.patch("/tickets/{fix}", `{"title":"Patch"}`).status() == 200

    for (month, title, charged) in [("2026-11", "Fix", 30), ("2026-12", "Patch", 570)] {
      reply = mia.get(statement_path(acme, month))
      expect reply.text_at("lines.0.title") == title
      expect column(reply, "charged_minutes") == [charged]
    }
  })
}

test "a month can't be closed until it's over, and the timers that affect it have stopped" {
  with_agency(cast => {
    expect close_month(cast.mia, cast.acme.id, "2027-03").text_at("error") == "month_not_over"
    forgotten = start_timer(cast.sam, each(cast.acme.ticket, cast.bolt.ticket)).text_at("id")
    wait(1h)
    _ = log_work(cast.sam, cast.acme.ticket, utc("2027-03-01T09:30"), 15m)
    wait(24h * 31)
    mia = log_in("mia")
    expect close_month(mia, cast.acme.id, "2027-03").text_at("error") == "timer_running"
    _ = mia.delete("/timers/{forgotten}")
    expect close_month(mia, cast.acme.id, "2027-03").status() == 204
  })
}

test "work that's logged as the month closes is either charged or refused" {
  with_agency(cast => {
    path = statement_path(cast.acme.id, "2027-02")
    replies = simulate(only: [], () => tasks.map_index(2, i => {
      if i == 0 {
        close_month(cast.mia, cast.acme.id, "2027-02")
      } else {
        log_work(cast.sam, cast.acme.ticket, utc("2027-02-01T09:00"), 60m)
      }
    }))

    expect replies[0].status() == 204
    expect (replies[1].status(), cast.ann.get(path).int_at("billed_minutes")) is (201, 60)
      | (409, 0)
  })
}

test "a timer can't start in a closed month, even if the clock is set back" {
  with_agency(cast => {
    _ = close_month(cast.mia, cast.acme.id, "2027-02")
    move_clock(0s - 10h)
    expect start_timer(cast.sam, cast.acme.ticket).status() == 409
    expect start_timer(cast.sam, cast.bolt.ticket).status() == 201
    move_clock(10h)
    expect start_timer(cast.sam, cast.acme.ticket).status() == 201
  })
}

test "a statement shows who consented and who vouched for them, whatever happens later" {
  with_agency(cast => {
    (mia, path) = (cast.mia, statement_path(cast.acme.id, "2027-02"))
    ned = sign_up("ned")
    _ = set_role(mia, ned, "manager")
    _ = log_work(cast.sam, cast.acme.ticket, utc("2027-02-01T09:00"), 300m)

    // Ned lifts the cap through a second account of his own, and then covers his tracks.
    puppet = contact_of(ned, cast.acme.id, "ned2")
    contact = "/clients/{cast.acme.id}/contacts/{id_of(puppet)}"
    expect mia.put(contact, "").status() == 204
    expect puppet.put("{path}/consent", up_to(240)).status() == 200
    expect ned.delete(contact).status() == 204
    expect cast.ann.put("{path}/consent", up_to(each(240, 300))).status() == 200

    reply = cast.ann.get(path)
    expect [cast.ann, puppet, ned].map(person => reply.contains(id_of(person)))
      == [true, true, true]
  })
}

type Voucher = mia | ned
type Speaker = bea | cal
type Total = Int where 200 <= it <= 202
type Step = add(Voucher, Speaker) | remove(Speaker) | consent(Speaker, Total)
type Steps = List<Step> where it.size <= 12

data Record { up_to_minutes: Int, given_by: Text, vouched_by: Text }

fn record_at(reply: Reply, path: Str) -> Record {
  Record {
    up_to_minutes: reply.int_at("{path}.up_to_minutes"),
    given_by: reply.text_at("{path}.given_by"),
    vouched_by: reply.text_at("{path}.vouched_by"),
  }
}

// All of a statement's consents, from the first on.
fn consents_in(reply: Reply) -> List<Record> {
  earlier = List.filled_by(
    reply.int_at("consent.earlier.size"),
    i => record_at(reply, "consent.earlier.{i}"),
  )
  earlier + [record_at(reply, "consent")]
}

test "a statement lists each consent that was accepted, with who vouched for its giver" (
  steps: Steps,
) {
  with_agency(cast => {
    (month, has_begun) = each(("2027-02", true), ("2027-04", false))
    (mia, path) = (cast.mia, statement_path(cast.acme.id, month))
    (managers, speakers) = ([mia, sign_up("ned")], [sign_up("bea"), sign_up("cal")])
    _ = set_role(mia, managers[1], "manager")
    contacts = speakers.map(speaker => "/clients/{cast.acme.id}/contacts/{id_of(speaker)}")
    var vouchers: [Text?; 2] = [none, none], expected = List<Record>()
    opening: List<Step> = [:add(:ned, :bea), :consent(:bea, 200), :add(:mia, :cal)]
    for step in opening + steps {
      match step {
        :add(by, who) => {
          expect managers[Int(by)].put(contacts[Int(who)], "").status() == 204
          if vouchers[Int(who)] is none { vouchers[Int(who)] = id_of(managers[Int(by)]) }
        }
        :remove(who) => {
          _ = mia.delete(contacts[Int(who)])
          vouchers[Int(who)] = none
        }
        :consent(who, total) => {
          status = speakers[Int(who)].put("{path}/consent", up_to(total)).status()
          expect (status == 200)
            == (vouchers[Int(who)] is not none
              and (not has_begun or expected.all(each => each.up_to_minutes <= total)))
          if status != 200 { continue }
          vouched_by = vouchers[Int(who)] else panic("only a contact gets this far")
          expected.push(Record {
            up_to_minutes: total,
            given_by: id_of(speakers[Int(who)]),
            vouched_by,
          })
        }
      }
    }

    expected.dedup()  // A repeat is the same consent.
    expect consents_in(cast.ann.get(path)) == expected
  })
}
