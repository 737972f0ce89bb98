# Agency Retainer Hours

An HTTP service that turns one agency's overlapping staff timers into fair charges against its clients' monthly hours. It counts time, not money.

1. **Untangle.** While a person has several tickets running, each gets an equal part of the time.
2. **Share.** A ticket's time is divided among its clients, by how many of their sites it benefits.
3. **Join.** A person's nearby scraps on one ticket become one block. The gaps aren't charged.
4. **Round and rate.** Each block is rounded, and then gets the rush or after-hours rate.
5. **Cap.** Charges use the retainer, then become overage, and beyond the hard cap are held until the client consents.

## Running it

    stet build
    MANAGER_NAME=mia MANAGER_PASSWORD='a long password' tmp/main

Those two settings add the first manager. `HOST` (127.0.0.1), `PORT` (8080) and `DATA` (data/) say where it listens and saves. In another shell:

    call() { curl -s "127.0.0.1:8080$1" -H "Authorization: Bearer $TOKEN" ${2:+--json "$2"}; }
    field() { python3 -c "import json, sys; print(json.load(sys.stdin)['$1'])"; }

    TOKEN=$(curl -s 127.0.0.1:8080/login --json '{"name":"mia","password":"a long password"}' | field token)
    ACME=$(call /clients '{"name":"Acme","contract":{"retainer_minutes":60,"hard_cap_minutes":90,"after_hours_percent":150}}' | field id)
    LOGO=$(call /tickets '{"title":"Logo","shares":[{"client":"'$ACME'"}],"estimate_minutes":240}' | field id)
    call /timers '{"ticket":"'$LOGO'","from":"2027-01-04T16:00:00Z","to":"2027-01-04T17:20:00Z"}'
    call /clients/$ACME/statements/2027-01
    call /warnings

The statement shows 80 minutes rounded to 90, of which 22 are after hours. That's a charge of 101: 60 included, 30 overage and 11 held.

## Routes

Anyone can sign up, but sees nothing until a manager gives them a role or makes them a client's contact. Names aren't verified, so ask a person for their id first. A manager can do all that staff can.

| Route | Who | Body, or what it returns |
|-|-|-|
| `POST /join`, `POST /login` | anyone | `name`, `password` |
| `GET /me`, `POST /logout` | signed in | |
| `PUT /me/password` | signed in | `password`, `new_password` |
| `GET /people` | manager | |
| `PUT /people/:person/role` | manager | `role`: `manager`, `staff` or `outsider` |
| `POST /clients` | manager | `name`, `contract`, `time_zone` (UTC) |
| `GET /clients`, `GET /clients/:client` | staff, contact | |
| `PATCH /clients/:client` | manager | `name`, `account_manager` |
| `PUT /clients/:client/contracts/:month` | manager | the contract from that future month on |
| `PUT`, `DELETE /clients/:client/contacts/:person` | manager | |
| `POST /tickets`, `PATCH /tickets/:ticket` | staff | `title`, `shares`: `[{client, sites}]`, `is_rush`, `estimate_minutes`, `is_done` |
| `GET /tickets?client=`, `GET /tickets/:ticket` | staff | |
| `POST /tickets/:ticket/start` | staff | the new timer |
| `POST /timers` | staff | past work: `ticket`, `from`, `to` |
| `POST /timers/:timer/stop`, `DELETE /timers/:timer` | owner, manager | |
| `PUT /timers/:timer` | owner, manager | a correction: `ticket`, `from`, `to` |
| `GET /timers/running`, `GET /people/:person/timers` | owner, manager | |
| `GET /people/:person/timesheets/:month` | owner, manager | the time worked, and each client's part |
| `GET /clients/:client/statements/:month` | staff, contact | each step from raw to billed time |
| `PUT /clients/:client/statements/:month/consent` | contact | `up_to_minutes`: the month's total that may be billed |
| `POST /clients/:client/statements/:month/close` | manager | makes the charges final |
| `GET /clients/:client/forecast` | staff | this month's charges plus open estimates |
| `GET /warnings` | manager | their forecasts that are `near_retainer`, `over_retainer` or `over_cap` |

A month is written `2027-01`. Lists take `limit` and `cursor`, and return `items` and `next`. A write may be retried safely with the same `Idempotency-Key` header.

| A contract's term | Default | Meaning |
|-|-|-|
| `retainer_minutes` | required | prepaid each month |
| `hard_cap_minutes` | none | the most that's billed in a month without consent |
| `join_gap_minutes` | 10 | the longest gap inside a block |
| `increment_minutes`, `rounding` | 15, `up` | or `nearest`, or `down` |
| `minimum_minutes` | 0 | for each block |
| `shared_work` | `rounded` | `exact` charges a part of a shared fix to the minute |
| `rush_percent`, `after_hours_percent` | 100 | 150 is time and a half |
| `office_hours` | `mon` to `fri`, `09:00` to `17:00` | `days`, `opens`, `closes` and `holidays`, in the client's time zone |

## How sure it is

**Proved,** for every call that returns:
- Untangling, sharing and joining each keep the total: none loses a second that was worked, or adds one.
- Stopping a timer and restarting it from the same second gives exactly the same untangled time.
- A statement never bills more than its contract's hard cap, or the total that the client consented to for that month if that's higher.
- Only an account that's the client's contact, and has no role at the agency, can save a consent. No consent is lowered.
- Rounding moves a block's whole minutes by less than one increment, unless it's to the minimum.
- The charges that were saved when a month closed are never edited or removed.

**Checked at every write:** who may change a client or a timer, that a month's terms are fixed once it begins, and that no timer behind a closed month changes.

**Only tested:**
- Finding the timers and passing them through those steps. Generated timers are compared with a model that goes second by second, and show that statements add up to the time worked, and that a restart changes none of them.
- That a restart within a minute begins at the second of the stop.
- That parts are equal, which scraps are joined, the direction of rounding, rates, time zones, and which contract a month gets.
- Forecasts and warnings, who can see what, and surviving crashes and retries.

With 50 people, 200 clients and 22,000 timers in a month, a statement takes under 10 ms, and the warnings for all 200 clients take about half a second.
