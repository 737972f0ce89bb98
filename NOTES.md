# Notes

## Rules that must always hold
1. Before rounding, the time assigned to clients equals the time that the person really worked.
2. Stopping and immediately restarting a timer never raises a charge.
3. Work beyond my hard cap is held, unless it's written off or my latest consent for that month covers it. No staff or manager's account can consent for me. I can see who gave each consent.
4. Once my month is closed, its charges don't change.
5. My account manager is warned before estimates outrun my retainer, however my contract rounds, apart from the three shortfalls of a forecast in [README.md's limits](README.md#limits).
6. No other client sees my contract, my work or my charges.
7. Once my month has begun, its terms never change and my consent for it never falls. Every consent that was given stays on record.
8. A term of my contract lasts until an amendment names it.
9. Each minute that I'm charged is exactly one of written off, included, overage or held. Giving me a write-off never raises what I'm billed or what's due, and changes nothing that another client sees.
10. Each minute of my credit is either used once or still available.
11. No write-off changes what a closed month charged, billed or has due.
12. Only a manager changes the clients or the rush flag of a ticket that has timers.
13. Correcting a ticket that isn't mine, either before or after, changes none of my statements.
14. Under `exact`, my rounded minutes for a shared ticket in an open month are within 30 seconds of the time that I was assigned.

## Other rules
- Times count in whole seconds. Two of a person's timers on one ticket count once.
- A person really worked every second in which at least one of their timers ran. Tickets that run together get equal parts of it.
- A restart is immediate if it's within 60 seconds. The new timer then starts where the last one stopped, so the pause counts as work.
- Work that's entered or corrected by hand is taken as written, so a gap in it stays a gap. A start within 60 seconds of its end carries on from it, unless there's a stop to carry on from. Such work can't end in the future, or begin before 1971-01-02.
- A running timer counts up to now, until someone corrects it, even if it's forgotten or its owner has lost their role. After 24 hours it can't just be stopped, and has to be corrected or deleted.
- A person may start 200 timers in a UTC day, and have 50 running, one for each ticket. A restart counts toward the 200, so it can be refused.
- A shared fix is divided before it's rounded, and each client's part goes by their own contract.
- A block goes to the nearest minute before the contract's rounding, so one under 30 seconds is free, unless it's shared work under `exact`.
- A block that's partly after hours has its rounded minutes divided in the same proportion. Fractions of a minute go to the client.
- Rush and after-hours rates don't multiply. The higher one applies.
- Office hours go by what the client's clocks show, even in an hour that they repeat.
- Months begin at midnight in the client's time zone, which can't be changed. A block that crosses into a new month is rounded in each. A timesheet's month is in UTC.
- Unused retainer minutes don't roll over, and held minutes stay in their own month.
- A client's first contract covers all time before its first amendment.
- A month that has named a term can change its value, but can't go back to following the month before. An amendment for a month that has begun gets 409 `month_begun`, whatever it would do to later months.
- A hard cap counts charged minutes, after rounding and rates, that aren't written off. A manager may raise or remove a later month's cap by naming it in an amendment, which the client doesn't have to accept.
- A new client's contract that leaves out `shared_work` gets `exact`. A contract or amendment that's already saved keeps its value, even one that it got by default.
- A correction never reaches a closed month. It gets 409 `month_closed` if the ticket has work in a client's closed month, and it would add that client, remove them, or change their part of any scrap there by even a second. A running timer counts as work. The other clients' parts can still be corrected.
- A corrected rush flag leaves each closed month at the rate that it was closed with.
- The order of a ticket's `shares` decides who gets an odd second, so reordering them is a correction too.
- The blocks that began last are the ones held. Consent may come before the work or after the month has closed.
- Until a month begins, at the client's midnight, any of their current contacts may lower its consent, even to 0. After that, lowering gets 409 `already_given`. A consent below the cap doesn't lower the cap.
- A month may have 1,000 consents, lowerings included, so the 1,000th can't be changed. A contact who repeats their own consent, while it's the latest, changes nothing.
- A manager vouches for a client's contacts. The service can't tell who is behind an account, so a statement lists each consent, with who gave it and which manager had added them.
- A contact may see how many of their ticket's seconds went to other tickets and to other clients, and a shared ticket's title, but never whose the other time was. So staff shouldn't name a client in that title.
- A month can be closed a minute after it ends, once no running timer affects it, and can't be reopened. After that, a timer that has a part in it, or overlaps work that has, can't be added, changed or deleted.
- A write-off is refused for the first of these that applies: the caller's role, its body, an unknown client or ticket, `more_than_charged`, and `too_many`. Credited minutes count toward `more_than_charged`, so no minute is credited twice.
- A write-off stays with its client and month, and can still be withdrawn, if its ticket is given to another client.
- In a closed month, even repeating an earlier withdrawal gets 409 `month_closed`. An id that isn't of that client and month gets 404.
- Once a client has had credit, their months close in order for good, even empty ones, and even after the credit is used up. A month from before their first credit can be closed at any time, and never has credit.
- An open month's use of credit can still change. Work, a consent or a write-off there changes what's carried to later months.
- A forecast supposes that what's left of every open estimate is worked this month, in office hours. The first warning comes at 80% of the retainer. A manager asks for warnings at `GET /warnings`, and the service sends no mail.
- Whoever adds a client is its first account manager. If an account manager loses their role, every manager gets their warnings.
- Nobody is both a contact and on the agency's staff. Nobody changes their own role, and no account is deleted. Anyone can find out that an account's name is taken.
