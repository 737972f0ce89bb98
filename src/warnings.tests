import json
import server/scenarios { TestClient }
import ./agency {
  add_account, id_of, log_in, set_estimate, set_role, sign_up, with_agency, with_server,
}

with scenarios

test "the account manager is warned by an estimate, before any work is done" {
  with_agency(cast => {
    (mia, ticket) = (cast.mia, "/tickets/{cast.acme.ticket}")
    expect mia.get("/warnings").int_at("items.size") == 0
    _ = cast.sam.patch(ticket, `{"estimate_minutes":121}`)
    warnings = mia.get("/warnings")
    expect warnings.int_at("items.size") == 1 and warnings.text_at("items.0.name") == "Acme"
    expect warnings.text_at("items.0.outlook") == "over_retainer"
    expect warnings.int_at("items.0.projected_minutes") == 135

    _ = cast.sam.patch(ticket, `{"is_rush":true}`)
    expect mia.get("/warnings").text_at("items.0.outlook") == "over_cap"

    ned = sign_up("ned")
    _ = set_role(mia, ned, "manager")
    _ = mia.patch(
      "/clients/{cast.acme.id}",
      json.object().put("account_manager", id_of(ned)).finish(),
    )
    expect [mia, ned].map(each => each.get("/warnings").int_at("items.size")) == [0, 1]

    _ = set_role(mia, ned, "outsider")
    expect mia.get("/warnings").int_at("items.size") == 1

    _ = cast.sam.patch(ticket, `{"is_done":true}`)
    expect mia.get("/warnings").int_at("items.size") == 0
  })
}

// The clients that this manager is warned of, fetched one to a page.
fn warned_of(manager: TestClient) -> List<Text> {
  var clients = List<Text>(), cursor = ""
  loop {
    page = manager.get("/warnings?limit=1&cursor={cursor.percent_encode()}")
    if page.int_at("items.size") > 0 { clients.push(page.text_at("items.0.client")) }
    if page.json_at("next") == "null" { return clients }
    cursor = page.text_at("next")
  }
}

type Owner = mia | ned | dismissed
data Situation { owner: Owner, is_over: Bool }
type Situations = List<Situation> where it.size <= 5

test "each warning reaches its account's manager, or else every manager" (situations: Situations) {
  with_server(() => {
    managers = [log_in("mia"), sign_up("ned"), sign_up("oli")]
    mia = managers[0]
    for other in managers[1..] { _ = set_role(mia, other, "manager") }
    var expected: [List<Text>; 2] = [[], []]
    for situation in situations {
      Situation { owner, is_over } = situation
      account = add_account(mia, "Acme", `{"retainer_minutes":60}`)
      _ = mia.patch(
        "/clients/{account.id}",
        json.object().put("account_manager", id_of(managers[Int(owner)])).finish(),
      )
      if not is_over { continue }
      _ = mia.patch("/tickets/{account.ticket}", `{"estimate_minutes":61}`)
      if owner is not :ned { expected[0].push(account.id) }
      if owner is not :mia { expected[1].push(account.id) }
    }

    _ = set_role(mia, managers[2], "staff")
    expect managers[..2].map(manager => warned_of(manager)) == expected
  })
}

test "a manager with more clients than fit a page is warned of each one once" {
  with_server(() => {
    mia = log_in("mia")
    accounts = List.filled_by(201, i => add_account(mia, "Client {i}", `{"retainer_minutes":600}`))
    for account in accounts { set_estimate(mia, account.ticket, 601) }

    first = mia.get("/warnings?limit=200")
    last = mia.get("/warnings?limit=200&cursor={first.text_at("next")}")
    expect [first, last].map(page => page.int_at("items.size")) == [200, 1]
    expect last.json_at("next") == "null"

    var warned = List<Text>()
    for page in [first, last] {
      for i in 0..page.int_at("items.size") {
        expect page.text_at("items.{i}.outlook") == "over_retainer"
        expect page.int_at("items.{i}.projected_minutes") == 615
        warned.push(page.text_at("items.{i}.client"))
      }
    }

    expect warned.sorted() == accounts.map(account => account.id).sorted()
  })
}
