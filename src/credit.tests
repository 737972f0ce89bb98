import tasks
import server/scenarios
import ./agency {
  add_account, add_timer, close_month, is_conflict, log_in, minutes_in, set_clock, start_timer,
  statement_path, utc, with_server, write_off_body,
}
import ./october { Acme, with_october }

with scenarios

const figures = "overage credit_available credit_used due"

test "credit pays for later overage, earliest month first, and months then close in order" {
  with_october(acme => {
    _ = acme.close("2026-10")
    _ = acme.write_off("2026-10", acme.shop, 200)
    acme.consent("2026-10", 2_000)
    expect acme.minutes("2026-09", figures) == [0, 0, 0, 0]
    expect acme.minutes("2026-10", figures) == [300, 0, 0, 300]
    expect acme.minutes("2026-11", figures) == [0, 80, 0, 0]

    _ = add_timer(acme.sam, acme.shop, utc("2026-11-02T00:00"), 630m)
    _ = add_timer(acme.sam, acme.shop, utc("2026-12-01T00:00"), 720m)
    expect acme.minutes("2026-11", figures) == [30, 80, 30, 0]
    expect acme.minutes("2026-12", figures) == [120, 50, 50, 70]
    expect is_conflict(acme.close("2026-12"), "earlier_month_open")
    expect acme.close("2026-11").status() == 204

    november = acme.statement("2026-11")
    expect acme.write_off("2026-10", acme.bug, 60).int_at("credited_minutes") == 60
    expect acme.statement("2026-11").body == november.body
    expect acme.minutes("2026-11", figures) == [30, 80, 30, 0]
    expect acme.minutes("2026-12", figures) == [120, 110, 110, 10]
    expect acme.close("2026-12").status() == 204
    expect acme.minutes("2026-12", figures) == [120, 110, 110, 10]
    expect acme.minutes("2027-01", figures) == [0, 0, 0, 0]
  })
}

test "writing off included minutes earns credit after a close, and none before it" {
  with_server(() => {
    mia = log_in("mia")
    acme = add_account(mia, "Acme", `{"retainer_minutes":600}`)
    _ = add_timer(mia, acme.ticket, utc("2026-10-05T10:00"), 1h)

    october = statement_path(acme.id, "2026-10")
    before = mia.post("{october}/write-offs", write_off_body(acme.ticket, 20))
    expect close_month(mia, acme.id, "2026-10").status() == 204
    after = mia.post("{october}/write-offs", write_off_body(acme.ticket, 15))

    expect [before, after].map(given => given.int_at("credited_minutes")) == [0, 15]
    expect minutes_in(mia.get(october), "charged written_off included due") == [60, 20, 40, 0]
    expect mia.get(statement_path(acme.id, "2026-11")).int_at("credit_available_minutes") == 15
  })
}

test "overage that's released after a close is due, and unused credit never expires" {
  with_october(acme => {
    _ = acme.close("2026-10")
    expect acme.write_off("2026-10", acme.shop, 500).int_at("credited_minutes") == 380
    _ = add_timer(acme.sam, acme.shop, utc("2026-11-02T00:00"), 1020m)
    expect acme.minutes("2026-11", "held {figures}") == [120, 300, 380, 300, 0]

    _ = acme.close("2026-11")
    acme.consent("2026-11", 1_020)
    expect acme.minutes("2026-11", "held {figures}") == [0, 420, 380, 300, 120]
    for month in ["2026-12", "2031-03", "9998-12"] {
      expect acme.minutes(month, figures) == [0, 80, 0, 0]
    }
  })
}

test "a month from before the first credit has none, and can be closed at any time" {
  with_october(acme => {
    _ = add_timer(acme.sam, acme.shop, utc("2026-11-02T00:00"), 630m)
    _ = acme.close("2026-10")

    // This takes only held minutes, so there's no credit yet.
    _ = acme.write_off("2026-10", acme.shop, 120)
    expect acme.close("2026-12").status() == 204
    _ = acme.write_off("2026-10", acme.shop, 80)
    for _ in 0..2 {
      expect acme.minutes("2026-11", figures) == [30, 0, 0, 30]
      expect acme.minutes("2027-01", figures) == [0, 80, 0, 0]
      expect acme.close("2026-11").status() == 204
    }
  })
}

test "a close that would skip a month is first refused for the older reasons" {
  with_october(acme => {
    _ = acme.close("2026-10")
    _ = acme.write_off("2026-10", acme.bug, 60)
    expect is_conflict(acme.close("2027-01"), "month_not_over")

    set_clock(utc("2026-12-31T12:00"))
    _ = start_timer(acme.sam, acme.bug)
    set_clock(utc("2027-01-08T13:00"))
    expect is_conflict(acme.close("2026-12"), "timer_running")
  })
}

test "credit changes no forecast, and isn't used twice even if the clock is set back" {
  with_october(acme => {
    _ = add_timer(acme.sam, acme.shop, utc("2026-12-01T00:00"), 630m)
    _ = add_timer(acme.sam, acme.shop, utc("2027-01-04T00:00"), 720m)
    _ = acme.close("2026-10")
    forecast = acme.mia.get("/clients/{acme.id}/forecast")
    _ = acme.write_off("2026-10", acme.bug, 180)
    expect acme.mia.get("/clients/{acme.id}/forecast").body == forecast.body

    set_clock(utc(each("2027-01-08T13:00", "2026-11-15T00:00", "2026-09-15T00:00")))
    again = Acme { ..acme, ann: log_in("ann") }  // A session from the future isn't valid.
    expect again.minutes("2027-01", figures) == [120, 150, 120, 0]
    expect again.minutes("2027-02", figures) == [0, 30, 0, 0]
  })
}

test "a write-off that's given as its month closes is either taken off or credited" {
  with_october(acme => {
    replies = simulate(only: [], () => tasks.map_index(2, i => {
      if i == 0 { acme.close("2026-10") } else { acme.write_off("2026-10", acme.shop, 200) }
    }))

    expect replies.map(reply => reply.status()) == [204, 201]
    credited = replies[1].int_at("credited_minutes")
    expect credited is 0 | 80
    expect acme.minutes("2026-10", "due") == [220 + credited]
    expect acme.minutes("2026-11", "credit_available") == [credited]
  })
}

test "whatever fails, an acknowledged write-off is kept and a retry doesn't credit it twice" {
  with_october(acme => {
    _ = acme.close("2026-10")
    retrying = Acme { ..acme, mia: acme.mia.with_header("idempotency-key", "outage") }
    reply = simulate(() => retrying.write_off("2026-10", acme.bug, 60))
    if reply.end is :status(201) { expect acme.minutes("2026-11", "credit_available") == [60] }

    expect retrying.write_off("2026-10", acme.bug, 60).status() == 201
    expect acme.minutes("2026-11", "credit_available") == [60]
  })
}
