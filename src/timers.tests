import tasks
import time
import server/scenarios { hour, wait }
import ./agency {
  add_account, hire, id_of, log_work, start_timer, statement_path, stop_timer, timer_body, utc,
  with_agency,
}

with scenarios

test "a restart within a minute carries on from the stop, and a later one doesn't" {
  with_agency(cast => {
    (sam, logo) = (cast.sam, cast.acme.ticket)
    first = start_timer(sam, logo)
    wait(90s)
    stopped = stop_timer(sam, first)
    pause = each(0s, 59s, 61s)
    wait(pause)
    expect (start_timer(sam, logo).text_at("from") == stopped.text_at("to")) == (pause < 60s)
    expect stop_timer(sam, first).body == stopped.body
  })
}

test "of two starts at once on one ticket, only one runs" {
  with_agency(cast => {
    statuses = simulate(
      only: [],
      () => tasks.map_index(2, _ => start_timer(cast.sam, cast.acme.ticket).status()),
    )
    expect statuses.sorted() == [201, 409]
  })
}

test "a timer that was forgotten for over a day has to be corrected" {
  with_agency(cast => {
    (sam, logo) = (cast.sam, cast.acme.ticket)
    timer = start_timer(sam, logo)
    wait(hour * 25)
    expect stop_timer(sam, timer).text_at("error") == "too_long"
    expect sam.put("/timers/{timer.text_at("id")}", timer_body(logo, utc("2027-03-01T09:00"), 60m))
        .status()
      == 200
    expect sam.get("/timers/running").int_at("items.size") == 0
  })
}

test "work that can't have happened is refused" {
  with_agency(cast => {
    (sam, logo) = (cast.sam, cast.acme.ticket)
    expect log_work(sam, logo, utc("2027-03-01T09:00"), 60m).text_at("error") == "in_future"
    expect log_work(sam, logo, utc("2027-02-01T09:00"), 0s - 5m).text_at("error") == "out_of_order"
    expect log_work(sam, logo, utc("2027-02-01T09:00"), 1_441m).text_at("error") == "too_long"
    expect log_work(sam, "nothing", utc("2027-02-01T09:00"), 5m).text_at("error")
      == "unknown_ticket"
    expect log_work(sam, logo, utc("1969-02-01T09:00"), 5m).status() == 400
  })
}

test "a timer is for its owner and the managers" {
  with_agency(cast => {
    (mia, sam) = (cast.mia, cast.sam)
    tia = hire(mia, "tia")
    timer = start_timer(sam, cast.acme.ticket)
    expect [mia, sam, tia].map(each => each.get("/timers/running").int_at("items.size"))
      == [1, 1, 0]
    expect tia.get("/people/{id_of(sam)}/timers").status() == 403
    expect stop_timer(tia, timer).status() == 404
    expect stop_timer(mia, timer).text_at("person") == id_of(sam)
    expect sam.get("/people/{id_of(sam)}/timers").int_at("items.size") == 1
    expect sam.delete("/timers/{timer.text_at("id")}").status() == 204
  })
}

test "once a ticket has timers, staff can't change its clients or its rate" {
  with_agency(cast => {
    (sam, path) = (cast.sam, "/tickets/{cast.acme.ticket}")
    expect sam.patch(path, `{"is_rush":true}`).status() == 200
    _ = start_timer(sam, cast.acme.ticket)
    expect sam.patch(path, `{"is_rush":false}`).text_at("error") == "work_begun"
    expect sam.patch(path, `{"is_done":true}`).status() == 200
  })
}

test "work is refused if it's too early for any statement to show" {
  with_agency(cast => {
    (sam, logo) = (cast.sam, cast.acme.ticket)
    expect log_work(sam, logo, utc("{each(1970, 1971)}-01-01T09:00"), 15m).status() == 400
    expect log_work(sam, logo, utc("1971-01-02T00:00"), 15m).status() == 201
    expect cast.ann.get(statement_path(cast.acme.id, "1971-01")).int_at("lines.0.worked_seconds")
      == 900
  })
}

test "work that's entered by hand during the pause doesn't break a restart" {
  with_agency(cast => {
    terms = `{"retainer_minutes":600,"join_gap_minutes":0}`
    (sam, cora) = (cast.sam, add_account(cast.mia, "Cora", terms))
    first = start_timer(sam, cora.ticket)
    wait(5m)
    stop = time.parse(stop_timer(sam, first).text_at("to")) else panic("that isn't a time")
    wait(50s)
    expect log_work(sam, cora.ticket, stop + 10s, 30s).status() == 201
    _ = start_timer(sam, cora.ticket)
    wait(5m)
    expect sam.get(statement_path(cora.id, "2027-03")).int_at("charged_minutes") == 15
  })
}

test "a restart carries on from the stop, whatever is then written by hand around it" {
  with_agency(cast => {
    (sam, logo) = (cast.sam, cast.acme.ticket)
    first = start_timer(sam, logo)
    wait(10s)
    stopped = stop_timer(sam, first).text_at("to")
    stop = time.parse(stopped) else panic("that isn't a time")
    wait(20s)
    if each(false, true) {
      expect sam.put("/timers/{first.text_at("id")}", timer_body(logo, stop - 5s, 5s)).status()
        == 200
    }

    // Stopping an entry that has already ended doesn't make its end a stop.
    end = stop + 1s * each(-20, 0, 15)
    entry = log_work(sam, logo, end - 5s, 5s)
    expect stop_timer(sam, entry).body == entry.body
    expect start_timer(sam, logo).text_at("from") == stopped
  })
}

test "another ticket's stop doesn't count, even if its timer is then moved to this one" {
  with_agency(cast => {
    (sam, logo) = (cast.sam, cast.acme.ticket)
    stopped = stop_timer(sam, start_timer(sam, logo))
    wait(10s)
    other = start_timer(sam, cast.bolt.ticket)
    wait(10s)
    end = time.parse(stop_timer(sam, other).text_at("to")) else panic("that isn't a time")
    expect sam.put("/timers/{other.text_at("id")}", timer_body(logo, end - 5s, 5s)).status() == 200
    expect start_timer(sam, logo).text_at("from") == stopped.text_at("to")
  })
}

test "with no stop in the last minute, a start carries on from an end that was written by hand" {
  with_agency(cast => {
    (sam, logo) = (cast.sam, cast.acme.ticket)
    first = start_timer(sam, logo)
    began = time.parse(first.text_at("from")) else panic("that isn't a time")
    wait(5m)
    corrected = sam.put("/timers/{first.text_at("id")}", timer_body(logo, began + 265s, 5s))
    expect start_timer(sam, logo).text_at("from") == corrected.text_at("to")
  })
}
