import tasks
import server/scenarios { anonymous, kill, start, TestClient, wait }
import ./agency {
  add_account, add_client, after_long_day_in_2031, contact_of, hire, id_of, log_in, minutes_in,
  set_role, sign_up, statement_path, with_server,
}

with scenarios

const terms = `{"retainer_minutes":600}`

test "only a manager adds a client" {
  with_server(() => {
    body = `{"name":"Acme","contract":{"retainer_minutes":600}}`
    expect anonymous().post("/clients", body).status() == 401
    expect sign_up("eve").post("/clients", body).status() == 403
    expect log_in("mia").post("/clients", body).text_at("name") == "Acme"
  })
}

test "terms that make no sense are refused" {
  with_server(() => {
    mia = log_in("mia")
    for body in [
      `{"name":"A","time_zone":"Mars/Olympus","contract":{"retainer_minutes":60}}`,
      `{"name":"A","contract":{"retainer_minutes":60,"hard_cap_minutes":59}}`,
      `{"name":"A","contract":{"retainer_minutes":60,"increment_minutes":0}}`,
      `{"name":"A","contract":{"retainer_minutes":60,"office_hours":{"opens":"18:00"}}}`,
    ] {
      expect mia.post("/clients", body).status() == 400
    }
  })
}

test "a contact sees only their own client, until they're removed" {
  with_server(() => {
    mia = log_in("mia")
    (acme, bolt) = (add_client(mia, "Acme", terms), add_client(mia, "Bolt", terms))
    ann = contact_of(mia, acme, "ann")
    expect ann.get("/clients").int_at("items.size") == 1
    expect ann.get("/clients/{acme}").text_at("name") == "Acme"
    expect ann.get("/clients/{bolt}").status() == 404
    expect mia.delete("/clients/{acme}/contacts/{id_of(ann)}").status() == 204
    expect ann.get("/clients/{acme}").status() == 404
  })
}

test "an account manager has to be a manager" {
  with_server(() => {
    mia = log_in("mia")
    acme = add_client(mia, "Acme", terms)
    body = json.object().put("account_manager", id_of(hire(mia, "sam"))).finish()
    expect mia.patch("/clients/{acme}", body).text_at("error") == "not_a_manager"
    expect mia.patch("/clients/{acme}", `{"name":"Apex"}`).text_at("name") == "Apex"
  })
}

test "a contract changes only from a month that hasn't begun" {
  with_server(() => {
    mia = log_in("mia")
    path = "/clients/{add_client(mia, "Acme", terms)}/contracts"
    expect mia.put("{path}/2027-03", terms).text_at("error") == "month_begun"
    expect mia.put("{path}/2027-04", terms).text_at("amendments.0.from") == "2027-04"
    expect mia.put("{path}/9999-12", terms).status() == 404
  })
}

test "nobody both speaks for a client and works for the agency" {
  with_server(() => {
    mia = log_in("mia")
    acme = add_client(mia, "Acme", terms)
    expect set_role(mia, contact_of(mia, acme, "ann"), "staff").text_at("error") == "on_both_sides"
    expect mia.put("/clients/{acme}/contacts/{id_of(mia)}", "").text_at("error") == "on_both_sides"
  })
}

// The route and the proved rule both ask `Client.has_begun`, so only a test would see it slip.
test "a month's terms are fixed from the client's own midnight" {
  with_server(() => {
    (zone, is_in_time) = each(("Asia/Tokyo", false), ("UTC", false), ("America/New_York", true))
    client = add_client(log_in("mia"), "Acme", terms, zone)
    wait(24h * 30 + if zone == "Asia/Tokyo" { 6h } else { 15h })  // midnight in Tokyo, or in UTC
    reply = log_in("mia").put("/clients/{client}/contracts/2027-04", terms)
    expect reply.status() == if is_in_time { 200 } else { 409 }
  })
}

fn amend(manager: TestClient, client: Str, month: Str, body: Str) -> scenarios.Reply {
  manager.put("/clients/{client}/contracts/{month}", body)
}

fn contract_in(person: TestClient, client: Str, month: Str) -> Contract {
  shown = person.get(statement_path(client, month)).json_at("contract")
  json.decode<Contract>(shown) catch _ { panic("that isn't a contract") }
}

const capped = Contract {
  retainer_minutes: 600,
  hard_cap_minutes: 900,
  rush_percent: 200,
  increment_minutes: 6,
}

test "work beyond the cap is still held after the retainer is amended" {
  with_server(() => {
    mia = log_in("mia")
    acme = add_account(mia, "Acme", json.encode(capped))
    expect amend(mia, acme.id, "2031-03", `{"retainer_minutes":700}`).status() == 200
    amended = contract_in(mia, acme.id, "2031-03")

    march = after_long_day_in_2031(acme)
    expect minutes_in(march, "charged included overage held") == [1_020, 700, 200, 120]
    expect amended == Contract { ..capped, retainer_minutes: 700 }
  })
}

test "amendments of one month add up, and only a null removes the cap" {
  with_server(() => {
    mia = log_in("mia")
    acme = add_client(mia, "Acme", json.encode(capped))
    for body in [`{"retainer_minutes":700}`, `{"rush_percent":150}`] {
      expect amend(mia, acme, "2031-03", body).status() == 200
    }

    amended = Contract { ..capped, retainer_minutes: 700, rush_percent: 150 }
    for body in [`{"retainer_minutes":1000}`, `{"rush_percent":null}`] {
      expect amend(mia, acme, "2031-03", body).status() == 400
      expect contract_in(mia, acme, "2031-03") == amended
    }

    uncapped = `{"retainer_minutes":1000,"hard_cap_minutes":null}`
    expect amend(mia, acme, "2031-03", uncapped).status() == 200
    expect contract_in(mia, acme, "2031-03")
      == Contract { ..amended, retainer_minutes: 1_000, hard_cap_minutes: none }
    expect contract_in(mia, acme, "2031-02") == capped
  })
}

test "office hours are amended field by field, and the other terms follow the month before" {
  with_server(() => {
    mia = log_in("mia")
    hours = `{"days":["mon"],"opens":"08:00","closes":"16:00","holidays":["2031-12-25"]}`
    acme = add_client(mia, "Acme", `{"retainer_minutes":600,"office_hours":` + hours + `}`)
    first = contract_in(mia, acme, "2031-02")
    var may = copy first
    may.office_hours.opens.hour = 7

    expect amend(mia, acme, "2031-05", `{"office_hours":{"opens":"07:00"}}`).status() == 200
    expect contract_in(mia, acme, "2031-05") == may

    expect amend(mia, acme, "2031-03", `{"retainer_minutes":700}`).status() == 200
    march = Contract { ..first, retainer_minutes: 700 }
    may.retainer_minutes = 700
    expect [3, 4, 5].map(month => contract_in(mia, acme, "2031-0{month}")) == [march, march, may]
  })
}

test "a cap lasts through a later holiday, unless that month has named the cap too" {
  with_server(() => {
    (is_lifted, restarts) = (each(false, true), each(false, true))
    mia = log_in("mia")
    acme = add_client(mia, "Acme", terms)
    if is_lifted {
      expect amend(mia, acme, "2031-05", `{"hard_cap_minutes":null}`).status() == 200
    }

    holiday = `{"office_hours":{"holidays":["2031-05-01"]}}`
    expect amend(mia, acme, "2031-05", holiday).status() == 200
    if restarts {
      kill()
      start([])
    }

    cap = `{"hard_cap_minutes":900,"office_hours":{"opens":"08:00"}}`
    reply = amend(mia, acme, "2031-03", cap)
    months = [2, 3, 4, 5, 6].map(month => contract_in(mia, acme, "2031-0{month}"))
    expect months.map(each => each.hard_cap_minutes else -1)
      == if is_lifted { [-1, 900, 900, -1, -1] } else { [-1, 900, 900, 900, 900] }
    expect months.map(each => Int(each.office_hours.opens.hour)) == [9, 8, 8, 8, 8]
    expect months.map(each => each.office_hours.holidays.size) == [0, 0, 0, 1, 1]
    expect reply.json_at("amendments.1.contract") == json.encode(months[3])
  })
}

test "an amendment is refused if it would make a later month's contract invalid" {
  with_server(() => {
    mia = log_in("mia")
    acme = add_client(mia, "Acme", terms)
    expect amend(mia, acme, "2031-05", `{"retainer_minutes":1000}`).status() == 200
    saved = amend(mia, acme, "2031-07", `{"office_hours":{"closes":"10:00"}}`).body
    for body in [`{"hard_cap_minutes":900}`, `{"office_hours":{"opens":"10:00"}}`] {
      expect amend(mia, acme, "2031-03", body).status() == 400
      expect amend(mia, acme, "2027-03", body).text_at("error") == "month_begun"
      expect mia.get("/clients/{acme}").body == saved
    }

    valid = `{"retainer_minutes":700,"hard_cap_minutes":1200}`
    expect amend(mia, acme, "2031-03", valid).status() == 200
    march = Contract { retainer_minutes: 700, hard_cap_minutes: 1_200 }
    expect contract_in(mia, acme, "2031-03") == march
    expect contract_in(mia, acme, "2031-05") == Contract { ..march, retainer_minutes: 1_000 }
  })
}

test "amendments that are sent at the same time all count" {
  with_server(() => {
    mia = log_in("mia")
    acme = add_client(mia, "Acme", json.encode(capped))
    bodies = [`{"retainer_minutes":700}`, `{"hard_cap_minutes":800}`, `{"rush_percent":150}`]
    replies =
      simulate(only: [], () => tasks.map_index(3, i => amend(mia, acme, "2031-03", bodies[i])))
    expect replies.all(reply => reply.status() == 200)
    expect contract_in(mia, acme, "2031-03")
      == Contract { ..capped, retainer_minutes: 700, hard_cap_minutes: 800, rush_percent: 150 }
  })
}

test "amendments of different months that are sent at the same time all count" {
  with_server(() => {
    mia = log_in("mia")
    acme = add_client(mia, "Acme", json.encode(capped))
    bodies = [`{"retainer_minutes":700}`, `{"hard_cap_minutes":800}`, `{"rush_percent":150}`]
    replies = simulate(
      only: [],
      () => tasks.map_index(3, i => amend(mia, acme, "2031-0{5 - i}", bodies[i])),
    )
    expect replies.all(reply => reply.status() == 200)
    expect contract_in(mia, acme, "2031-05")
      == Contract { ..capped, retainer_minutes: 700, hard_cap_minutes: 800, rush_percent: 150 }
  })
}

type Term =
  | retainer_minutes
  | hard_cap_minutes
  | join_gap_minutes
  | increment_minutes
  | rounding
  | minimum_minutes
  | shared_work
  | rush_percent
  | after_hours_percent
  | days
  | opens
  | closes
  | holidays

// Gives a term the value that it has in `source`, or null if it has none.
fn Term.copy_into(self, edit target: json.Tree, source: json.Tree) {
  if self is :days | :opens | :closes | :holidays {
    if target.get("office_hours") is none { _ = target.put("office_hours", tree_of(`{}`)) }
    _ = target.put_at(["office_hours", @name], source.get("office_hours")?.get(@name) else :null)
  } else {
    _ = target.put(@name, source.get(@name) else :null)
  }
}

fn tree_of(text: Str) -> json.Tree { json.Tree.read_json(text) else panic("that isn't JSON") }

test "every field of a contract is a term" {
  whole = tree_of(json.encode(capped))
  var rebuilt = tree_of(`{}`)
  for term in Term.all { term.copy_into(edit rebuilt, whole) }
  expect rebuilt == whole
  expect amendments.Term.all.map(term => term.name) == Term.all.map(term => term.name)
}

test "a null for any term but the cap is refused, as is a term that makes no sense" {
  with_server(() => {
    mia = log_in("mia")
    acme = add_client(mia, "Acme", json.encode(capped))
    for term in Term.all.filter(term => term is not :hard_cap_minutes) {
      var body = tree_of(`{}`)
      term.copy_into(edit body, tree_of(`{}`))
      expect amend(mia, acme, "2031-03", body.json()).status() == 400
    }

    for body in [
      `null`,
      `[]`,
      `{"office_hours":null}`,
      `{"office_hours":{"opens":"18:00"}}`,
      `{"office_hours":{"days":[null]}}`,
      `{"hard_cap":null}`,
      `{"hard_cap_minutes":599}`,
      `{"hard_cap_minutes":{}}`,
      `{"increment_minutes":0}`,
    ] {
      expect amend(mia, acme, "2031-03", body).status() == 400
    }

    expect mia.get("/clients/{acme}").int_at("amendments.size") == 0
  })
}

// March has begun, and the others haven't.
type MonthNumber = Int where 3 <= it <= 6

// An amendment that names some of the terms of `source`.
data Proposal { month: MonthNumber, source: Contract, names: [Bool; 13] }

fn Proposal.copy_into(self, edit target: json.Tree) {
  values = tree_of(json.encode(@source))
  for term in Term.all.filter(each => @names[Int(each)]) { term.copy_into(edit target, values) }
}

// Each term has the value that it was last given, in the latest month that has named it.
fn model_contract(first: Contract, accepted: [Proposal], month: Int) -> Contract? {
  var whole = tree_of(json.encode(first))
  for proposal in accepted.sorted_by(each => each.month) {
    if proposal.month <= month { proposal.copy_into(edit whole) }
  }

  json.try_decode<Contract>(whole.json())
}

test "a term lasts until an amendment names it, whatever order they're sent in" (
  first: Contract,
  proposals: [Proposal; 6],
) {
  with_server(() => {
    mia = log_in("mia")
    client = add_client(mia, "Acme", json.encode(first))
    months = [2, 3, 4, 5, 6, 7]
    var accepted = List<Proposal>()
    for proposal in proposals {
      var body = tree_of(`{}`)
      proposal.copy_into(edit body)
      status = amend(mia, client, "2027-0{proposal.month}", body.json()).status()
      invalid = months.filter(month => model_contract(first, accepted + [proposal], month) is none)
      if proposal.month == 3 and not invalid.has(3) {
        expect status == 409
      } else if invalid.is_empty() {
        expect status == 200
        accepted.push(proposal)
      } else {
        expect status == 400
      }

      for month in months {
        expect contract_in(mia, client, "2027-0{month}") == model_contract(first, accepted, month)
      }
    }
  })
}
