# Agency Retainer Hours

An HTTP service that turns one agency's overlapping staff timers into fair charges against its clients' monthly hours. It counts time, not money.

1. **Untangle.** While a person has several tickets running, each gets an equal part of the time.
2. **Share.** A ticket's time is divided among its clients, by how many of their sites it benefits.
3. **Join.** A person's nearby scraps on one ticket become one block. The gaps aren't charged.
4. **Round and rate.** Each block is rounded, and then gets the rush or after-hours rate.
5. **Cap.** Charges that aren't written off use the retainer, then become overage, and beyond the hard cap are held until the client consents.
6. **Credit.** What's written off after it was billed pays for later overage. The rest of the overage is due.

## Running it

    stet build
    MANAGER_NAME=mia MANAGER_PASSWORD='a long password' tmp/main

Those two settings add the first manager. `HOST` (127.0.0.1), `PORT` (8080) and `DATA` (data/) say where it listens and saves. In another shell:

    call() { curl -s "127.0.0.1:8080$1" -H "Authorization: Bearer $TOKEN" ${2:+--json "$2"}; }
    field() { python3 -c "import json, sys; print(json.load(sys.stdin)['$1'])"; }

    TOKEN=$(curl -s 127.0.0.1:8080/login --json '{"name":"mia","password":"a long password"}' | field token)
    ACME=$(call /clients '{"name":"Acme","contract":{"retainer_minutes":60,"hard_cap_minutes":90,"after_hours_percent":150}}' | field id)
    LOGO=$(call /tickets '{"title":"Logo","shares":[{"client":"'$ACME'"}],"estimate_minutes":240}' | field id)
    call /timers '{"ticket":"'$LOGO'","from":"2027-01-04T16:00:00Z","to":"2027-01-04T17:20:00Z"}'
    call /clients/$ACME/statements/2027-01
    call /warnings

The statement shows 80 minutes rounded to 90, of which 22 are after hours. That's a charge of 101: 60 included, 30 overage and 11 held. To write off 20 of those minutes:

    call /clients/$ACME/statements/2027-01/write-offs '{"ticket":"'$LOGO'","minutes":20,"reason":"We drew the wrong logo"}'

It still has 101 charged, but now 20 are written off, 60 included and 21 overage, so 21 are due and none held.

An older build can't open data that this one has saved, so take a backup first. Builds from before 2027-01-08 divided a shared ticket's seconds differently. Before you upgrade from one, close each month for all of its clients or for none, or the parts that were saved and those still open may not add up.

Closed months' lines are kept on disk, under `DATA`. Earlier builds kept them in memory, so **the first start on their data needs more memory,** while it moves them. Give it twice the `STET_MEMORY` that the old build had. Then stop it, and start it again with the usual amount.

An upgrade changes no saved contract. An amendment that an earlier build saved counts as naming every term, so a cap that's added before it still ends there. The oldest builds also gave it the default for each term that it left out. So check each client's `amendments` for a missing cap. A contract that got `rounded`, the old default for `shared_work`, keeps it until an amendment names `exact`.

## Routes

Anyone can sign up, but sees nothing until a manager gives them a role or makes them a client's contact. Names aren't verified, so ask a person for their id first. A manager can do all that staff can.

| Route | Who | Body, or what it returns |
|-|-|-|
| `POST /join`, `POST /login` | anyone | `name`, `password` |
| `GET /me`, `POST /logout` | signed in | |
| `PUT /me/password` | signed in | `password`, `new_password` |
| `GET /people` | manager | |
| `PUT /people/:person/role` | manager | `role`: `manager`, `staff` or `outsider` |
| `POST /clients` | manager | `name`, `contract`, `time_zone` (UTC) |
| `GET /clients`, `GET /clients/:client` | staff, contact | |
| `PATCH /clients/:client` | manager | `name`, `account_manager` |
| `PUT /clients/:client/contracts/:month` | manager | an amendment: the terms that change from that future month on |
| `PUT`, `DELETE /clients/:client/contacts/:person` | manager | |
| `POST /tickets`, `PATCH /tickets/:ticket` | staff | `title`, `shares`: `[{client, sites}]`, `is_rush`, `estimate_minutes`, `is_done`. Once it has timers, only a manager changes `shares` or `is_rush` |
| `GET /tickets?client=`, `GET /tickets/:ticket` | staff | |
| `POST /tickets/:ticket/start` | staff | the new timer |
| `POST /timers` | staff | past work: `ticket`, `from`, `to` |
| `POST /timers/:timer/stop`, `DELETE /timers/:timer` | owner, manager | |
| `PUT /timers/:timer` | owner, manager | a correction: `ticket`, `from`, `to` |
| `GET /timers/running`, `GET /people/:person/timers` | owner, manager | |
| `GET /people/:person/timesheets/:month` | owner, manager | the time worked, and each client's part |
| `GET /clients/:client/statements/:month` | staff, contact | each step from raw to billed time |
| `PUT /clients/:client/statements/:month/consent` | contact | `up_to_minutes`: the month's total that may be billed. It can be lowered until the month begins |
| `POST /clients/:client/statements/:month/close` | manager | makes the charges and the use of credit final |
| `POST /clients/:client/statements/:month/write-offs` | manager | `ticket`, `minutes` (as charged), `reason`, which contacts see |
| `DELETE /clients/:client/statements/:month/write-offs/:id` | manager | withdraws one, while its month is open |
| `GET /clients/:client/forecast` | staff | this month's charges, less write-offs, plus open estimates |
| `GET /warnings` | manager | their forecasts that are `near_retainer`, `over_retainer` or `over_cap` |

A statement's `consent` is the latest one, with `given_by`, `vouched_by` (the manager who had added that contact) and the `earlier` ones. A month is written `2027-01`. Lists take `limit` and `cursor`, and return `items` and `next`. A write may be retried safely with the same `Idempotency-Key` header, but **a key lasts only a day.** After that, a retry is done again, even if it gives credit.

| A contract's term | Default | Meaning |
|-|-|-|
| `retainer_minutes` | required | prepaid each month |
| `hard_cap_minutes` | none | the most that's billed in a month without consent |
| `join_gap_minutes` | 10 | the longest gap inside a block |
| `increment_minutes`, `rounding` | 15, `up` | or `nearest`, or `down` |
| `minimum_minutes` | 0 | for each block |
| `shared_work` | `exact` | or `rounded`: how the client's part of a shared fix is charged |
| `rush_percent`, `after_hours_percent` | 100 | 150 is time and a half |
| `office_hours` | `mon` to `fri`, `09:00` to `17:00` | `days`, `opens`, `closes` and `holidays`, in the client's time zone |

Each kind of `shared_work` has its limit. Under `exact`, a client's parts of one shared ticket add up over the month, whoever worked, with no increment or minimum. Each line's `rounded_minutes` is that ticket's running total of `worked_seconds`, to the nearest minute, less its earlier lines' minutes. Half a minute goes up, so five parts of 25 seconds are charged 0, 1, 0, 1 and 0. `rounded` treats each part like any other block, so it can charge many times the work: a 20-minute fix for 20 clients costs each of them 15 minutes, or 300 in all.

**Some work can still be free.** Under `exact`, that's the last 29 seconds at most of a client's month on each shared ticket, since nothing carries to another ticket or month. Any other block is rounded alone, however many there are. So it's free if it's under 30 seconds, as a widely shared one may be under `rounded`, or if `down` or `nearest` takes it to 0 and there's no minimum.

An amendment fixes only the terms that accepted requests for its month have named, even at an unchanged value. Every other term follows the month before, even if that's amended afterwards. So if you add a holiday to May, and then a cap from March, May has both. Each field of `office_hours` is a term, and a list replaces the old list. A client's `amendments` show each one's whole contract.

Only `"hard_cap_minutes":null` removes a cap, and any other null gets 400. So does an amendment that would make any month's contract invalid, such as a cap below a later month's retainer, and nothing is saved.

## Correcting a ticket

A manager corrects a ticket's clients, their sites or its rush flag by `PATCH /tickets/:ticket`, even after work has begun. `shares` replaces the whole list:

    BOLT=$(call /clients '{"name":"Bolt","contract":{"retainer_minutes":600}}' | field id)
    curl -s -X PATCH 127.0.0.1:8080/tickets/$LOGO -H "Authorization: Bearer $TOKEN" \
      --json '{"shares":[{"client":"'$ACME'","sites":3},{"client":"'$BOLT'","sites":2}],"is_rush":true}'

In every open month, its work is then divided and priced as if it had been entered that way. Its timers stay as they are, even running ones, and write-offs stay with their own client and month. A client who is added sees the title, so check that it names no other. Other staff get 409 `work_begun` for such a change, and a refused request changes nothing.

**Correct a ticket before you close its months.** A closed month keeps its charges, so:
- A change of `shares` gets 409 `month_closed` if it would move any of the ticket's time into or out of a client's closed month. That time would be charged twice, or to nobody. You can still correct the other clients' parts, so long as the closed ones stay the same to the second, as they do if you replace a client whose months are open, in the same place and with the same sites. Otherwise, move the timers of open months to a new ticket.
- A change of `is_rush` is accepted, and reprices only open months. To give back what a closed month overcharged, write it off.

## Forecasts

A forecast adds the client's part of what's left of each open estimate to this month's charges, less write-offs. Each counts the higher of two figures, both as time in office hours. One is its charge as a new block. The other is the most that it would add to any one person's latest block on that ticket this month. A shared ticket under `exact` counts just the first.

## Write-offs and credit

A write-off comes off its ticket's last line first. It shows in `written_off_minutes`, and leaves `charged_minutes`, timers and timesheets alone. A ticket's standing write-offs can't be taken above its charges for that client and month (409 `more_than_charged`). If its charges fall later, only what's charged is written off. A statement's `write_offs` lists them all, even withdrawn ones, and may have 1,000 (409 `too_many`).

**A write-off in a closed month is final.** Withdrawing it gets 409 `month_closed`, whenever it was given. A new one there first takes its ticket's held minutes, which no later consent bills. The rest stays billed on that statement, and is the write-off's `credited_minutes`.

That credit is first available in the month after the client's latest closed one. It pays for overage, earliest month first, and never expires. A statement shows `credit_available_minutes`, `credit_used_minutes` and `due_minutes`, which is the overage less the credit used. Closing a month fixes the first two, so overage that a later consent releases there is due. From the first month in which a client has credit, their months must be closed in order (409 `earlier_month_open`).

## Limits

- **A forecast can fall short,** so a warning can come late. Work may be done after hours or in several blocks, and there are three shortfalls even in office hours:
  - Several people may each finish part of one ticket. With `down` and an increment of 60, twelve people who are each 59 minutes into one estimate of 720 show 60 projected. One more minute each charges 720.
  - A shared ticket under `exact` is forecast without its running total, so each one can be a minute short, before rates.
  - A client's part of what's left is taken to be their proportion. Under `rounded`, an odd second more can tip a block into the next increment.

## How sure it is

The numbers are those of the rules in NOTES.md. The proofs start from what's saved, and trust the store to keep it. For every rule, these are only tested:
- That a request is answered, and doesn't panic or run out of time.
- That a route accepts what it should, and saves just what was sent, such as a timer's times or a consent's minutes.
- Signing in, passing on the real caller and time, and writing the answer as JSON.
- Which month a moment falls in. That months begin at the client's midnight is tested for 2027 in every time zone.

| Rule | Proved | Where the proof stops |
|-|-|-|
| 1. Time | Each second that a person's timers cover is assigned to just one client, of a ticket that was running, and no other second is. A timesheet and an open month's statement have exactly the seconds that are assigned to each client. One month ends where the next begins. | A closed month relies on the checks at every write, below. |
| Fair shares | Tickets that run together get equal time to within a second. A client's part of a ticket's time is within 8 seconds of their proportion of its sites, or 1 second if it has two clients. | Those bounds are for each scrap of work, which ends when the running tickets change, and at midnight in UTC. Many scraps' errors can add up. |
| Prices, and 14 | A statement has the client's contract for its month. Each line of an open month is rounded and rated exactly as that says, given its seconds and the earlier lines. Under `exact`, a shared ticket's rounded minutes there are within 30 seconds of the client's time. The lines add up to the totals. | Which scraps make one block, which seconds are after hours, and the order of lines that begin together are only tested. |
| 2. Restarts | After a stop and a restart within 60 seconds, every client's statement is just what it would have been if the timer had been left running. So the pause counts as work. | It supposes that the stopped timer isn't corrected or deleted meanwhile, that the clock isn't set back, and that the quota allows the new timer. |
| 3. Caps | A statement never bills more than the hard cap, or the client's latest consent for that month if that's higher. It holds just what's beyond that, after write-offs. Only an account that's the client's contact, and has no role at the agency, can save a consent. Each consent names the manager who had added that contact. | It can't know who is behind a contact's account, and a manager can change the cap of a later month. Which lines are held is only tested. |
| 4. Closing | A month's charges are saved as it closes. They're never edited or removed, and they're what its statement shows. | That it saves the charges which it showed while open is only tested. A later consent can still bill what was held. |
| 5. Warnings | A forecast is the month's charges, less what's written off, plus the higher of the two figures for each open estimate. Its charges are the statement's, whether it's asked for alone or among the warnings. It calls for a warning just when that's above zero and at least 80% of the retainer. The warning is for the account's manager, or for every manager if that one has lost the role. | That `GET /warnings` lists every such warning is only tested. So is that finishing each ticket in one go, in office hours, costs no more than was projected. The limits above have the cases where it can. |
| 6. Privacy | A contact's request for any statement gets the same reply or refusal, whatever other clients' contracts, consents, write-offs, closed months, own tickets and separate work are. It can depend on them only through the tickets that they share, and through which tickets a person had running alongside the contact's. | The other routes are only tested, and so is that a statement doesn't show whose the shared or overlapping time was. How long a reply takes isn't covered at all. |
| 7. Months that have begun | No route changes the terms of a month that has begun, or lowers its consent. No consent for any month is lost: one that's replaced stays in `earlier`. | Telling whether a month has begun is only tested. It goes by the server's clock, so setting that back lets a past month's terms or consent change. A closed month could then show less than 0 due. |
| 8. Amendments | When a later amendment is worked out again, it keeps each term that it names, and takes every other from the contract before it. | That this is done for each one is checked at every write. Which terms a request names, and which amendments are refused as invalid, are only tested. |
| 9 and 11. Write-offs | Each charged minute is just one of written off, included, overage or held. Each minute of a new write-off is either taken off or credited. Giving one changes no month's charges, and never raises what's billed or due. It leaves what a closed month billed and has due alone, and every other client's statements too. No route loses or edits a write-off, except to withdraw it once while its month is open. | That a closed month's write-off takes its own ticket's held minutes, and credits only the rest, is only tested. So are which write-offs are refused, and that other clients see no change outside their statements. |
| 10. Credit | The month after the latest closed one has all that was credited, less what closed months used. From there on, each month uses as much as its overage needs, and the next gets the rest. A closed month shows the credit that was saved as it closed. Once a client has credit, no route closes a month that's more than one past their latest closed one. | That no credit is lost or used twice also needs three things that are only tested: an open month before the latest closed one gets none, closing saves the credit that the month showed, and a future month with no work passes it all on. |
| 12 and 13. Corrections | Once a ticket is found to have timers, no route lets anyone but a manager reprice it. A correction changes no statement of a client who is on the ticket neither before nor after. | Finding those timers is only tested, and so is that every change of `shares` or `is_rush` counts as repricing. That the result matches a ticket that was always right is only tested too. |

It's also proved that no route leaves a timer without its ticket, or a ticket without its clients. src/worktime.stet defines the terms that the claims about time use.

**Checked at every write,** and not proved for each route:
- Who may change a client, a timer or a write-off, and the quotas on timers.
- That each amendment has the month before's value for every term that it doesn't name.
- That no timer behind a closed month changes.
- That a correction moves none of a ticket's time into or out of a client's closed month. It's proved that this check misses no such move.

**How the rest is tested:**
- Statements' lines, timesheets and forecasts are compared with a model that goes second by second. It has generated contracts, running and day-long timers, and a month's end in three time zones.
- Generated runs of amendments are compared with a model that takes each term from the latest month that named it.
- Generated runs of work, write-offs, withdrawals, consents and closings are compared with a model that marks each minute.
- Generated agencies have a ticket entered wrongly and some months closed. Once it's corrected, they're compared with the same agency that had it right.
- Scenes are played in two worlds that differ only in another client's affairs, and a contact has to get the same replies in both.
- Every route is tried by every kind of caller, and logging work, giving a write-off and closing a month are tried with crashes and retries.

With 50 people, 200 clients and 22,000 timers in a month, a statement takes about 10 ms, or 0.3 s if all that work is shared by all the clients. While a client has credit left, their statement also prices each open month since their latest closed one, which takes about 0.3 s for two years of work. The warnings for all 200 clients take under a second, after two years in which everyone worked daily on one ticket for them all. With 22,000 timers in the current month, they take 0.5 s if one in 20 is on that ticket, and 4 to 5 s if all the work is shared. That rises to 7 to 9 s if the clients are also spread over every time zone, and the tickets have the longest titles (slow/varied_warnings.py). Each page takes that long, so ask for `limit=200`. They read every timer of each open ticket that has an estimate, and run out of memory at a little over a million of those, so mark finished tickets done.

A closed month's lines take no memory. With all that work shared, they take about 130 MB of disk a month, and a server with 2 GB closes a quarter for all 200 clients (slow/closed_quarter.py). Timers stay in memory, and it starts again on that quarter in about 55 MB.

A correction usually takes a few milliseconds. If it may change a closed month's part, it reads the ticket's work there while other writes wait, and is refused after 10 s of that. Reordering that ticket's 200 clients, with both years closed, takes about 2 s (slow/closed_history.py).
