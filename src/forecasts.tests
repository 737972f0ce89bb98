import server/scenarios
import ./agency { add_ticket, id_of, log_work, set_role, sign_up, with_agency }

with scenarios

test "the account manager is warned by an estimate, before any work is done" {
  with_agency(cast => {
    (mia, ticket) = (cast.mia, "/tickets/{cast.acme.ticket}")
    expect mia.get("/warnings").int_at("items.size") == 0
    _ = cast.sam.patch(ticket, `{"estimate_minutes":121}`)
    warnings = mia.get("/warnings")
    expect warnings.int_at("items.size") == 1 and warnings.text_at("items.0.name") == "Acme"
    expect warnings.text_at("items.0.outlook") == "over_retainer"
    expect warnings.int_at("items.0.projected_minutes") == 135

    _ = cast.sam.patch(ticket, `{"is_rush":true}`)
    expect mia.get("/warnings").text_at("items.0.outlook") == "over_cap"

    ned = sign_up("ned")
    _ = set_role(mia, ned, "manager")
    _ = mia.patch(
      "/clients/{cast.acme.id}",
      json.object().put("account_manager", id_of(ned)).finish(),
    )
    expect [mia, ned].map(each => each.get("/warnings").int_at("items.size")) == [0, 1]

    _ = set_role(mia, ned, "outsider")
    expect mia.get("/warnings").int_at("items.size") == 1

    _ = cast.sam.patch(ticket, `{"is_done":true}`)
    expect mia.get("/warnings").int_at("items.size") == 0
  })
}

test "a forecast counts the client's share of what's left of each estimate" {
  with_agency(cast => {
    (sam, acme) = (cast.sam, cast.acme)
    upgrade = add_ticket(sam, "Upgrade", [acme.id, cast.bolt.id])
    _ = sam.patch("/tickets/{upgrade}", `{"estimate_minutes":180}`)
    _ = sam.patch("/tickets/{acme.ticket}", `{"estimate_minutes":5}`)
    _ = log_work(sam, upgrade, "02-01T09:00", 60)
    _ = log_work(sam, upgrade, "03-01T07:00", 60)
    _ = log_work(sam, acme.ticket, "03-01T07:00", 60)

    reply = sam.get("/clients/{acme.id}/forecast")
    expect reply.int_at("charged_minutes") == 22 + 45  // 15 and 30 minutes, after hours
    expect reply.int_at("estimated_minutes") == (180 - 60 - 30) / 2
    expect reply.text_at("outlook") == "near_retainer"
  })
}
