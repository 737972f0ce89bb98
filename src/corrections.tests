import json
import tasks
import server/scenarios { kill, Reply, start, TestClient, wait }
import ./agency {
  add_client, add_ticket, add_timer, close_month, contact_of, hire, id_of, is_conflict, log_in,
  log_work, minutes_in, set_clock, start_timer, statement_path, stop_timer, ticket_body, utc,
  with_server, write_off_body,
}

with scenarios

// Mia is the manager. Sam worked on Acme's ticket Fix for 50 minutes in October.
data Scene { mia: TestClient, sam: TestClient, acme: Text, bolt: Text, cask: Text, fix: Text }

fn with_fix(play: fn(Scene)) {
  with_server(() => {
    set_clock(utc("2027-01-08T12:00"))
    mia = log_in("mia")
    acme = add_client(mia, "Acme", `{"retainer_minutes":600,"rush_percent":150}`)
    bolt = add_client(mia, "Bolt", `{"retainer_minutes":600}`)
    cask = add_client(mia, "Cask", `{"retainer_minutes":30,"hard_cap_minutes":45}`)
    fix = add_ticket(mia, "Fix", [acme])
    scene = Scene { mia, sam: hire(mia, "sam"), acme, bolt, cask, fix }
    _ = add_timer(scene.sam, fix, utc("2026-10-05T10:00"), 50m)
    play(scene)
  })
}

fn Scene.path(self) -> Text { "/tickets/{@fix}" }

// Gives Fix to these clients, each with a number of sites.
fn Scene.share(self, sites: [(Text, Int)]) -> Reply {
  shares = sites.map(((client, count)) => Share { client, sites: count })
  @mia.patch(@path(), json.object().put("shares", shares).finish())
}

fn Scene.october(self, client: Str) -> Reply { @mia.get(statement_path(client, "2026-10")) }

fn Scene.minutes(self, client: Str, names: Str) -> List<Int> { minutes_in(@october(client), names) }

// October's charges to Acme, Bolt and Cask.
fn Scene.charged(self) -> List<Int> {
  [@acme, @bolt, @cask].map(client => @october(client).int_at("charged_minutes"))
}

fn Scene.close(self, client: Str) { expect close_month(@mia, client, "2026-10").status() == 204 }

test "a correction divides the work again, outlasts a restart, and can be undone" {
  with_fix(scene => {
    Scene { sam, acme, bolt, .. } = scene
    person = "/people/{id_of(sam)}"
    timers = sam.get("{person}/timers").body
    at_first = [acme, bolt].map(client => scene.october(client).body)

    reply = scene.share([(acme, 3), (bolt, 2)])
    expect reply.status() == 200 and reply.body == sam.get(scene.path()).body
    if each(false, true) {
      kill()
      start([])
    }

    sheet = sam.get("{person}/timesheets/2026-10")
    expect scene.charged() == [30, 20, 0] and sheet.int_at("worked_seconds") == 3_000
    expect [acme, bolt].map(client => sheet.int_at("seconds_by_client.{client}")) == [1_800, 1_200]
    expect sam.get("{person}/timers").body == timers

    expect scene.share([(acme, 1)]).status() == 200
    expect [acme, bolt].map(client => scene.october(client).body) == at_first
  })
}

test "a rush flag reprices past work, at each client's own rate" {
  with_fix(scene => {
    expect scene.mia.patch(scene.path(), `{"is_rush":true}`).status() == 200
    expect scene.charged() == [90, 0, 0]
    _ = scene.share([(scene.acme, 3), (scene.bolt, 2)])
    expect scene.charged() == [45, 20, 0]
  })
}

test "a ticket moves to another client's list, and under their cap" {
  with_fix(scene => {
    Scene { mia, acme, cask, .. } = scene
    _ = scene.share([(cask, 1)])
    expect scene.october(acme).int_at("lines.size") == 0
    expect scene.minutes(cask, "charged included overage held") == [60, 30, 15, 15]
    expect mia.get("/tickets?client={cask}").text_at("items.0.id") == scene.fix
    expect mia.get("/tickets?client={acme}").int_at("items.size") == 0
  })
}

test "only a manager corrects a ticket, and a refusal changes nothing" {
  with_fix(scene => {
    Scene { mia, sam, acme, .. } = scene
    (path, rush) = (scene.path(), `{"title":"New","is_rush":true}`)
    before = (mia.get(path).body, scene.october(acme).body)
    expect is_conflict(sam.patch(path, rush), "work_begun")
    expect is_conflict(sam.patch(path, ticket_body("New", [scene.bolt])), "work_begun")
    expect contact_of(mia, acme, "ann").patch(path, rush).status() == 403
    unknown = mia.patch(path, ticket_body("New", ["nobody"]))
    expect unknown.status() == 400 and unknown.text_at("error") == "unknown_client"
    expect (mia.get(path).body, scene.october(acme).body) == before

    expect sam.patch(path, `{"title":"New","is_rush":false}`).status() == 200
    expect sam.patch(path, ticket_body("Newer", [acme])).text_at("title") == "Newer"
  })
}

test "a write-off stays with its client, while the ticket comes and goes" {
  with_fix(scene => {
    Scene { mia, acme, bolt, fix, .. } = scene
    figures = "charged written_off billed"
    _ = mia.post("{statement_path(acme, "2026-10")}/write-offs", write_off_body(fix, 45))
    _ = scene.share([(acme, 1), (bolt, 1)])
    expect scene.minutes(acme, figures) == [25, 25, 0]
    expect scene.minutes(bolt, figures) == [25, 0, 25]
    expect scene.october(bolt).int_at("write_offs.size") == 0

    _ = scene.share([(bolt, 1)])
    expect scene.minutes(bolt, figures) == [60, 0, 60] and scene.minutes(acme, figures) == [0, 0, 0]
    expect scene.october(acme).int_at("write_offs.0.minutes") == 45

    _ = scene.share([(acme, 1)])
    expect scene.minutes(acme, figures) == [60, 45, 15]
  })
}

test "a correction leaves the client of an overlapping ticket alone, even if their month is closed" {
  with_fix(scene => {
    Scene { mia, acme, bolt, cask, .. } = scene
    _ = add_timer(scene.sam, add_ticket(mia, "Logo", [cask]), utc("2026-10-05T10:00"), 50m)
    if each(false, true) { scene.close(cask) }
    before = scene.october(cask).body
    expect scene.charged() == [30, 0, 30]
    _ = scene.share([(acme, 3), (bolt, 2)])
    expect scene.charged() == [15, 10, 30] and scene.october(cask).body == before
  })
}

test "forecasts and warnings follow a correction" {
  with_fix(scene => {
    Scene { mia, sam, acme, bolt, .. } = scene
    shop = add_ticket(mia, "Shop", [acme])
    _ = mia.patch("/tickets/{shop}", `{"estimate_minutes":540}`)
    _ = log_work(sam, shop, utc("2027-01-04T09:00"), 480m)
    expect mia.get("/warnings").text_at("items.0.outlook") == "near_retainer"

    _ = mia.patch("/tickets/{shop}", ticket_body("Shop", [acme, bolt]))
    for client in [acme, bolt] {
      forecast = mia.get("/clients/{client}/forecast")
      expect minutes_in(forecast, "charged estimated projected") == [240, 30, 270]
    }

    expect mia.get("/warnings").int_at("items.size") == 0
  })
}

test "a running timer goes on through a correction" {
  with_fix(scene => {
    timer = start_timer(scene.sam, scene.fix)
    wait(10m)
    expect scene.share([(scene.bolt, 1)]).status() == 200
    expect scene.sam.get("/timers/running").json_at("items.0") == timer.body
    expect stop_timer(scene.sam, timer).status() == 200
  })
}

test "time that a closed month has charged can't go to another client" {
  with_fix(scene => {
    Scene { mia, sam, acme, bolt, .. } = scene
    scene.close(acme)
    before = mia.get(scene.path()).body
    body = if each(false, true) {
      ticket_body("New", [bolt])
    } else {
      ticket_body("New", [acme, bolt])
    }

    expect is_conflict(mia.patch(scene.path(), body), "month_closed")
    expect is_conflict(sam.patch(scene.path(), body), "work_begun")
    expect mia.get(scene.path()).body == before and scene.charged() == [60, 0, 0]
  })
}

test "time can't go to a closed month, which would never charge it" {
  with_fix(scene => {
    Scene { acme, bolt, .. } = scene
    scene.close(bolt)
    expect is_conflict(scene.share([(bolt, 1)]), "month_closed")
    expect is_conflict(scene.share([(acme, 3), (bolt, 2)]), "month_closed")
    expect scene.charged() == [60, 0, 0]
  })
}

test "the rest of a ticket can be corrected, if each closed month keeps its part" {
  with_fix(scene => {
    Scene { acme, bolt, cask, .. } = scene
    _ = scene.share([(acme, 3), (bolt, 2)])
    scene.close(acme)
    closed = scene.october(acme).body
    expect scene.share([(acme, 3), (cask, 2)]).status() == 200 and scene.charged() == [30, 0, 20]
    expect scene.share([(acme, 6), (bolt, 1), (cask, 3)]).status() == 200
    expect is_conflict(scene.share([(acme, 6), (bolt, 1), (cask, 4)]), "month_closed")
    expect scene.charged() == [30, 5, 15] and scene.october(acme).body == closed
  })
}

test "reordering the clients is refused just if it moves a closed month's odd second" {
  with_fix(scene => {
    Scene { acme, bolt, fix, .. } = scene
    (length, status) = each((1s, 409), (2s, 200))
    _ = add_timer(scene.sam, fix, utc("2026-10-06T10:00"), length)
    _ = scene.share([(acme, 1), (bolt, 1)])
    scene.close(acme)
    expect scene.share([(bolt, 1), (acme, 1)]).status() == status
  })
}

test "a closed month only matters if the ticket has work in it, by that client's clock" {
  with_fix(scene => {
    Scene { mia, acme, .. } = scene
    kobe = add_client(mia, "Kobe", `{"retainer_minutes":600}`, "Asia/Tokyo")
    (from, status) = each((utc("2026-10-31T14:59:59"), 409), (utc("2026-10-31T15:00"), 200))
    logo = add_ticket(mia, "Logo", [acme])
    _ = add_timer(scene.sam, logo, from, utc("2026-10-31T16:00") - from)
    scene.close(kobe)
    expect mia.patch("/tickets/{logo}", ticket_body("Logo", [kobe])).status() == status
  })
}

// If it could, the timer would be behind a closed month, and could never be stopped.
test "a running timer can't be taken into a closed month, even one that would get none of it" {
  with_fix(scene => {
    Scene { mia, sam, acme, bolt, fix, .. } = scene
    set_clock(utc("2027-01-31T23:59:59"))
    timer = start_timer(sam, fix)
    wait(10m)
    expect close_month(mia, bolt, "2027-01").status() == 204
    if each(false, true) { set_clock(utc("2027-01-31T23:00")) }

    body = ticket_body("Fix", each([acme, bolt], [bolt, acme]))
    expect is_conflict(mia.patch(scene.path(), body), "month_closed")
    expect stop_timer(sam, timer).status() == 200
  })
}

test "a rush flag reprices open months, and leaves closed ones as they were" {
  with_fix(scene => {
    Scene { mia, sam, acme, fix, .. } = scene
    _ = log_work(sam, fix, utc("2027-01-04T10:00"), 60m)
    scene.close(acme)
    closed = scene.october(acme).body
    expect mia.patch(scene.path(), `{"is_rush":true}`).status() == 200
    expect scene.october(acme).body == closed
    expect mia.get(statement_path(acme, "2027-01")).int_at("charged_minutes") == 90
  })
}

test "credit follows the overage that a correction brings or takes away" {
  with_fix(scene => {
    Scene { mia, acme, cask, .. } = scene
    (logo, september) = (add_ticket(mia, "Logo", [cask]), statement_path(cask, "2026-09"))
    _ = add_timer(scene.sam, logo, utc("2026-09-07T10:00"), 30m)
    _ = close_month(mia, cask, "2026-09")
    _ = mia.post("{september}/write-offs", write_off_body(logo, 10))

    _ = scene.share([(cask, 1)])
    expect scene.minutes(cask, "credit_available credit_used due held") == [10, 10, 5, 15]
    _ = scene.share([(acme, 1)])
    expect scene.minutes(cask, "credit_available credit_used due held") == [10, 0, 0, 0]
  })
}

test "a correction that's sent as a month closes is either charged or refused" {
  with_fix(scene => {
    client = each(scene.acme, scene.bolt)
    replies = simulate(only: [], () => tasks.map_index(2, i => {
      if i == 0 {
        close_month(scene.mia, client, "2026-10")
      } else {
        scene.share([(scene.bolt, 1)])
      }
    }))

    expect replies[0].status() == 204
    expect (replies[1].status(), scene.charged()) is (200, [0, 60, 0]) | (409, [60, 0, 0])
  })
}
