# Agency Retainer Hours

This is an HTTP service for a web agency whose clients prepay for some hours each month. The agency's staff hop between tickets and leave several timers running. The service turns those timers into a fair monthly statement for each client, and warns account managers before estimates outrun a retainer. It counts time, and not money.

A statement is worked out in six steps, and shows each of them to the client.

1. **Untangle.** While a person has several tickets running, each gets an equal part of the time. Each unbroken part is called a *scrap*.
2. **Share.** A ticket's time is divided among its clients, by how many of their sites it benefits.
3. **Join.** A person's nearby scraps on one ticket become one *block*, which is one line of the statement. The gaps aren't charged.
4. **Round and rate.** Each block is rounded by the client's own contract, and then gets the rush or after-hours rate.
5. **Cap.** Charges that aren't written off use the retainer, and then become overage. Beyond the hard cap, they're held until the client consents.
6. **Credit.** What's written off after it was billed pays for later overage. The rest of the overage is due.

## Running it

Build the server and start it. The two settings add the first manager.

    stet build
    MANAGER_NAME=mia MANAGER_PASSWORD='a long password' tmp/main

It listens on 127.0.0.1:8080 and saves in data/, unless you set `HOST`, `PORT` or `DATA`. In another shell, sign in, add a client and a ticket, log 80 minutes of past work, and read that month's statement.

    call() { curl -s -X "$1" "127.0.0.1:8080$2" -H "Authorization: Bearer $TOKEN" ${3:+--json} ${3:+"$3"}; echo; }
    field() { python3 -c "import json, sys; print(json.load(sys.stdin)['$1'])"; }

    TOKEN=$(curl -s 127.0.0.1:8080/login --json '{"name":"mia","password":"a long password"}' | field token)
    ACME=$(call POST /clients '{"name":"Acme","contract":{"retainer_minutes":60,"hard_cap_minutes":90,"after_hours_percent":150}}' | field id)
    LOGO=$(call POST /tickets '{"title":"Logo","shares":[{"client":"'$ACME'"}],"estimate_minutes":240}' | field id)
    call POST /timers '{"ticket":"'$LOGO'","from":"2025-01-06T16:00:00Z","to":"2025-01-06T17:20:00Z"}'
    call GET /clients/$ACME/statements/2025-01

The 80 minutes are rounded to 90, of which 22 are after hours. That makes a charge of 101 minutes: 60 are included in the retainer, 30 are overage and 11 are held. Now write off 20 of them, close the month, and ask for your warnings.

    call POST /clients/$ACME/statements/2025-01/write-offs '{"ticket":"'$LOGO'","minutes":20,"reason":"We drew the wrong logo"}'
    call POST /clients/$ACME/statements/2025-01/close
    call GET /clients/$ACME/statements/2025-01
    call GET /warnings

The statement still has 101 minutes charged, but 21 are now due and none are held. Warnings are always about the current month. The 160 minutes that are left of the estimate would be charged as 165, so Acme is `over_cap`.

## Routes

Anyone can sign up, but sees nothing until a manager gives them a role or makes them a client's *contact*, who speaks for that client. Names aren't verified, so ask a person for their id first. A manager can do all that staff can.

| Route | Who | Body, or what it returns |
|-|-|-|
| `POST /join`, `POST /login` | anyone | `name`, `password` |
| `GET /me`, `POST /logout` | signed in | |
| `PUT /me/password` | signed in | `password`, `new_password` |
| `GET /people` | manager | |
| `PUT /people/:person/role` | manager | `role`: `manager`, `staff` or `outsider` |
| `POST /clients` | manager | `name`, `contract`, `time_zone` (UTC) |
| `GET /clients`, `GET /clients/:client` | staff, contact | |
| `PATCH /clients/:client` | manager | `name`, `account_manager` |
| `PUT /clients/:client/contracts/:month` | manager | an amendment: the terms that change from that future month on |
| `PUT`, `DELETE /clients/:client/contacts/:person` | manager | |
| `POST /tickets`, `PATCH /tickets/:ticket` | staff | `title`, `shares`: `[{client, sites}]`, `is_rush`, `estimate_minutes`, `is_done`. Once it has timers, only a manager changes `shares` or `is_rush` |
| `GET /tickets?client=`, `GET /tickets/:ticket` | staff | |
| `POST /tickets/:ticket/start` | staff | the new timer |
| `POST /timers` | staff | past work: `ticket`, `from`, `to` |
| `POST /timers/:timer/stop`, `DELETE /timers/:timer` | owner, manager | |
| `PUT /timers/:timer` | owner, manager | a correction: `ticket`, `from`, `to` |
| `GET /timers/running`, `GET /people/:person/timers` | owner, manager | |
| `GET /people/:person/timesheets/:month` | owner, manager | the time worked, and each client's part |
| `GET /clients/:client/statements/:month` | staff, contact | each step from raw to billed time |
| `PUT /clients/:client/statements/:month/consent` | contact | `up_to_minutes`: the month's total that may be billed. It can be lowered until the month begins |
| `POST /clients/:client/statements/:month/close` | manager | makes the charges and the use of credit final |
| `POST /clients/:client/statements/:month/write-offs` | manager | `ticket`, `minutes` (as charged), `reason`, which contacts see |
| `DELETE /clients/:client/statements/:month/write-offs/:id` | manager | withdraws one, while its month is open |
| `GET /clients/:client/forecast` | staff | this month's charges, less write-offs, plus open estimates |
| `GET /warnings` | manager | their forecasts that are `near_retainer`, `over_retainer` or `over_cap` |

A month is written as `2027-01`. Lists take `limit` and `cursor`, and return `items` and `next`. A write may be retried safely with the same `Idempotency-Key` header, but **a key lasts only a day.** After that, a retry is done again, even if it gives credit.

A statement's `consent` is the latest one. It has `given_by`, the `earlier` consents, and `vouched_by`, which is the manager who had added that contact.

## Contracts

| A contract's term | Default | Meaning |
|-|-|-|
| `retainer_minutes` | required | prepaid each month |
| `hard_cap_minutes` | none | the most that's billed in a month without consent |
| `join_gap_minutes` | 10 | the longest gap inside a block |
| `increment_minutes`, `rounding` | 15, `up` | or `nearest`, or `down` |
| `minimum_minutes` | 0 | for each block |
| `shared_work` | `exact` | or `rounded`: how the client's part of a shared fix is charged |
| `rush_percent`, `after_hours_percent` | 100 | 150 is time and a half |
| `office_hours` | `mon` to `fri`, `09:00` to `17:00` | `days`, `opens`, `closes` and `holidays`, in the client's time zone |

**Shared work** is charged in one of two ways. Under `exact`, a client's parts of one shared ticket add up over the month, whoever worked, with no increment or minimum. Each line gets the ticket's running total to the nearest minute, less its earlier lines' minutes. Half a minute goes up, so five parts of 25 seconds are charged 0, 1, 0, 1 and 0. Under `rounded`, each part is rounded like any other block, which can charge many times the work. A 20-minute fix for 20 clients then costs each of them 15 minutes.

**Some work is free.** Under `exact`, that's at most the last 29 seconds of a client's month on each shared ticket, since nothing carries to another ticket or month. Any other block is rounded alone, first to the nearest minute and then by the contract. So it's free if it's under 30 seconds, or if `down` or `nearest` takes it to 0 and there's no minimum.

**An amendment** fixes only the terms that have been named for its month, even at an unchanged value. Every other term follows the month before, even if that's amended afterwards. So if you add a holiday to May, and then a cap from March, May has both. Each field of `office_hours` is a term, and a list replaces the old list. A client's `amendments` show each one's whole contract.

Only `"hard_cap_minutes":null` removes a cap, and any other null gets 400. So does an amendment that would make any month's contract invalid, such as a cap below a later month's retainer.

## Forecasts and warnings

A forecast supposes that what's left of every open estimate will be worked this month, in office hours. It adds the client's part of that to this month's charges, less write-offs. It becomes a warning once it's above zero and reaches 80% of the retainer. Managers have to ask for their warnings, since the service sends no mail.

Each estimate counts as the higher of two figures. One is its charge as a new block. The other is the most that it would add to any one person's latest block on that ticket this month. A shared ticket under `exact` counts just the first.

## Write-offs and credit

A write-off comes off its ticket's last line first. It shows in `written_off_minutes`, and leaves `charged_minutes`, timers and timesheets alone. A ticket's standing write-offs can't be taken above its charges for that client and month (409 `more_than_charged`). If its charges fall later, only what's charged is written off. A statement's `write_offs` lists them all, even withdrawn ones, and may have 1,000 (409 `too_many`).

**A write-off in a closed month is final.** Withdrawing it gets 409 `month_closed`, whenever it was given. A new one there first takes its ticket's held minutes, which no later consent bills. The rest stays billed on that statement, and is the write-off's `credited_minutes`.

That credit is first available in the month after the client's latest closed one. It pays for overage, earliest month first, and never expires. A statement shows `credit_available_minutes`, `credit_used_minutes` and `due_minutes`, which is the overage less the credit used. The first two can change while the month is open, and closing it fixes them, so overage that a later consent releases there is due. From the first month in which a client has credit, their months must be closed in order (409 `earlier_month_open`).

## Correcting a ticket

A manager can correct a ticket's clients, their sites or its rush flag, even after work has begun. Other staff then get 409 `work_begun`. Send the change to `PATCH /tickets/:ticket`, where `shares` replaces the whole list. In every open month, the ticket's work is then divided and priced as if it had been entered that way. Its timers stay as they are, even running ones, and write-offs stay with their own client and month. A client who is added sees the title, so check that it names no other.

**Correct a ticket before you close its months,** because a closed month keeps its charges.
- A change of `shares` gets 409 `month_closed` if it would move any of the ticket's time into or out of a client's closed month. You can still correct the other clients' parts, so long as the closed ones stay the same to the second. They do if you replace a client whose months are open, in the same place and with the same sites. Otherwise, move the timers of open months to a new ticket.
- A change of `is_rush` is accepted, and reprices only open months. To give back what a closed month overcharged, write it off.

## Limits

A manager needs to know these.
- **A forecast can fall short,** so a warning can come late. Work may be done after hours or in several blocks, and there are three shortfalls even without that:
  - Several people may each finish part of one ticket. With `down` and an increment of 60, twelve people who are each 59 minutes into one estimate of 720 show 60 projected. One more minute each charges 720.
  - A shared ticket under `exact` is forecast without its running total, so each one can be a minute short, before rates.
  - A client's part of what's left is taken to be their proportion. Under `rounded`, an odd second more can tip a block into the next increment.
- **Moving timers to another ticket leaves a write-off behind,** so the moved work is billed again.
- **Writing off included minutes earns credit after a close,** and none before it.
- **A closed month keeps its titles,** even if a ticket is renamed. It also freezes the whole of a timer that crosses into it. That refusal is a 409 whose code is `conflict`.
- **Regularly spaced timers can keep giving odd seconds to the same clients** of a shared ticket.
- **A new client's terms can't be mended for the current month** or earlier ones, and their time zone can never be changed.

An operator needs to know these. The figures are for 50 people, 200 clients and 22,000 timers a month.
- **Disk use can be far above the 130 MB a month** that closed lines take when all that work is shared. After two such months were closed one client at a time, `DATA` held 1.8 to 2.2 GB. After a restart it held about 300 MB.
- **Timers stay in memory.** A server with 2 GB closes a quarter of that work (slow/closed_quarter.py). Warnings read every timer of each open ticket that has an estimate, and run out of memory at a little over a million, so mark finished tickets done.
- **Timings depend on the machine.** A statement takes about 10 ms, or 0.3 s if all the work is shared. On one machine with four cores, that busy month's warnings took 6.6 to 8.6 s. With clients in every time zone they took 10.6 to 11.2 s, so slow/varied_warnings.py failed its own limit of 10 s. Each page takes that long, so ask for `limit=200`.
- **Other writes wait** for a close, a write-off, or a correction that has to read closed months. Each is refused after 10 s. Reordering a ticket's 200 clients, with two years closed, takes 2 to 4 s (slow/closed_history.py).

## What is proved, and what is only tested

`stet prove` checks the proofs, which hold for every input. They start from the saved data, and trust the store to keep it. `stet test --scripts` runs the tests, which try only some inputs. The top of src/main.stet says where each proof is.

### Time and prices

It's proved that each second that a person's timers cover goes to just one client, of a ticket that was running, and that no other second does. A timesheet and an open month's statement have exactly those seconds, and one month ends where the next begins.

It's proved that tickets that run together get equal time, to within a second. A client's part of a ticket is within 8 seconds of their proportion, or 1 second if it has two clients. Those bounds are for each scrap, which ends when the running tickets change and at midnight in UTC, so many scraps' errors can add up.

It's proved that each line of an open month is rounded and rated as that month's contract says, and that the lines add up to the totals. Under `exact`, a shared ticket's rounded minutes are within 30 seconds of the client's time. Which scraps make one block, which seconds are after hours, and the order of lines that begin together are only tested.

It's proved that after a stop and a restart within 60 seconds, every statement is just what it would have been if the timer had been left running. The proof supposes that nobody changes the stopped timer meanwhile, that the clock isn't set back, and that the person is within their quota of timers.

### Caps and contracts

It's proved that a statement never bills more than the hard cap, or the client's latest consent if that's higher, and that it holds just what's beyond that. Only a client's contact who has no role at the agency can consent. Every consent is kept, with the manager who had added that contact. Which lines are held is only tested, and nothing can tell who is behind a contact's account.

It's proved that no route changes the terms of a month that has begun, or lowers its consent. Telling whether a month has begun is only tested. It goes by the server's clock, so setting that back lets a past month's terms or consent change, and a closed month could then show less than 0 due.

It's proved that when an amendment is worked out again, it keeps each term that it names, and takes every other from the contract before it. Which terms a request names, and which amendments are refused, are only tested.

### Closing, write-offs and credit

It's proved that a month's charges are saved as it closes, that they never change, and that its statement shows them and its saved credit. That closing saves the very charges and credit which the month showed while open is only tested.

It's proved that each charged minute is just one of written off, included, overage or held. Each minute of a new write-off is either taken off or credited. Giving one changes no charge, and never raises what's billed or due. It changes neither what a closed month billed and has due, nor another client's statement. No route loses or edits a write-off, except to withdraw it once while its month is open. Which write-offs are refused, and that one in a closed month takes its own ticket's held minutes first, are only tested. So is that other clients see no change outside their statements.

It's proved that the month after the latest closed one has all the credit that closed months haven't used, and that each open month from there uses what its overage needs and passes on the rest. Once a client has credit, no route closes a month that's more than one past their latest closed one. That an earlier open month gets no credit, and that a future month with no work passes it all on, are only tested.

### Warnings

It's proved that a forecast is the charges on the month's statement, less what's written off, plus each open estimate's figure. Each warning that's sent is that client's real forecast. A client who is considered for a page gets a warning just when that forecast is above zero and at least 80% of the retainer, and the caller is their account manager or that one has lost the role. That the pages leave no client out is only tested. So is that finishing each ticket in one go, in office hours, costs no more than was projected, apart from the shortfalls above.

### Privacy and corrections

It's proved that a contact's request for any statement gets the same reply or refusal, whatever other clients' affairs are. It depends on them only through the tickets that they share, and through which tickets a person had running alongside. The other routes are only tested, and so is that a statement doesn't show whose the shared or overlapping time was. Nothing checks what a reply's speed gives away.

It's proved that once a ticket is found to have timers, only a manager can reprice it, and that a correction changes no statement of a client who is on the ticket neither before nor after. No route leaves a timer without its ticket, or a ticket without its clients. Finding those timers, telling which changes reprice a ticket, and that the result matches a ticket that was always right are only tested.

### Checked at every write

These rules aren't proved of each route, but the store refuses any write that breaks one.
- Only the right people change a client, a timer or a write-off, and timers stay within their quotas.
- Each amendment has the month before's value for every term that it doesn't name.
- No timer behind a closed month changes.
- No correction moves time into or out of a closed month. It's proved that this check misses no such move.

### Only tested

For every rule, it's only tested that a request is answered in time, that a route accepts what it should and saves just what was sent, and that signing in and writing JSON work. Which month a moment falls in is tested for 2027 in every time zone.

The tests compare statements, timesheets, forecasts, amendments, write-offs and credit with slow, separate models, on generated agencies. They play scenes in two worlds that differ only in another client's affairs, and expect a contact to get the same replies. They try every route as every kind of caller, and try logging work, giving a write-off and closing a month with crashes and retries.

## Upgrading

Take a backup first, since an older build can't open data that this one has saved.
- If the old build kept closed months in memory, the first start needs twice its `STET_MEMORY` to move them to disk. Then restart with the usual amount.
- Builds from before 2027-01-08 divided shared seconds differently. Before you upgrade from one, close each month for all of its clients or for none, or their parts may not add up.
- No saved contract changes. An old amendment counts as naming every term, and the oldest got the default for each term left out, so check each client's `amendments` for a missing cap. A contract that got `rounded`, the old default for `shared_work`, keeps it until an amendment names `exact`.
