# Notes

## Rules that must always hold
1. Before rounding, the time assigned to clients equals the time that the person really worked.
2. Stopping and immediately restarting a timer never raises a charge.
3. Work beyond my hard cap is held, unless it's written off or my latest consent for that month covers it. No staff or manager's account can consent for me. I can see who gave each consent.
4. Once my month is closed, its charges don't change.
5. My account manager is warned before estimates outrun my retainer, however my contract rounds, apart from the three shortfalls of a forecast in [README.md's limits](README.md#limits).
6. No other client sees my contract, my work or my charges.
7. Once my month has begun, its terms never change and my consent for it never falls. Every consent that was given stays on record.
8. A term of my contract lasts until an amendment names it.
9. Each minute that I'm charged is exactly one of written off, included, overage or held. Giving me a write-off never raises what I'm billed or what's due, and changes nothing that another client sees.
10. Each minute of my credit is either used once or still available.
11. No write-off changes what a closed month charged, billed or has due.
12. Only a manager changes the clients or the rush flag of a ticket that has timers.
13. Correcting a ticket that isn't mine, either before or after, changes none of my statements.
14. Under `exact`, my rounded minutes for a shared ticket in an open month are within 30 seconds of the time that I was assigned.

## Other rules

### Timers
- A person really worked every whole second in which at least one of their timers ran. Two of their timers on one ticket count once.
- An immediate restart begins where the last timer stopped, so the pause counts as work. With no stop in the last 60 seconds, a start carries on in the same way from work that was entered by hand.
- Work that's entered or corrected by hand is taken as written, so a gap in it stays a gap. It can't end in the future, or begin before 1971-01-02.
- A running timer counts up to now, even if it's forgotten or its owner has lost their role. After 24 hours it can't just be stopped, and has to be corrected or deleted.
- A person may start 200 timers in a UTC day, restarts included, and have 50 running, one for each ticket.

### Rates and months
- A block that's partly after hours has its rounded minutes divided in the same proportion. Fractions of a minute go to the client.
- Rush and after-hours rates don't multiply. The higher one applies.
- Months and office hours go by what the client's clocks show, even in an hour that they repeat. A block that crosses midnight into a new month is rounded in each. A timesheet's month is in UTC.
- Unused retainer minutes don't roll over, and held minutes stay in their own month.
- A client's first contract covers all time before its first amendment.
- A month that has named a term can change its value, but can't go back to following the month before. An amendment for a month that has begun gets 409 `month_begun`, whatever it would do to later months.

### Caps and consent
- A hard cap counts minutes after rounding and rates, and the blocks that began last are the ones held. A manager may raise or remove a later month's cap without the client's acceptance.
- Consent may come before the work or after the month has closed. One that's below the cap doesn't lower the cap.
- Until a month begins, any of the client's current contacts may lower its consent, even to 0. After that, lowering gets 409 `already_given`.
- A month may have 1,000 consents, lowerings included, so the 1,000th can't be changed. A contact who repeats their own consent, while it's the latest, changes nothing.

### Closed months
- A month can be closed a minute after it ends, once no running timer affects it, and can't be reopened. After that, a timer that has a part in it, or overlaps work that has, can't be added, changed or deleted.
- If a ticket has work in a client's closed month, a correction can't add that client, remove them, or change their part of any scrap there. A running timer counts as work. The order of `shares` decides who gets an odd second, so reordering them is a correction too.
- Once a client has had credit, their months close in order for good, even empty ones, and even after the credit is used up. A month from before their first credit can be closed at any time, and never has credit.

### Write-offs
- A write-off is refused for the first of these that applies: the caller's role, its body, an unknown client or ticket, `more_than_charged`, and `too_many`. Credited minutes count toward `more_than_charged`, so no minute is credited twice.
- A write-off can be withdrawn even if its ticket has gone to another client. In a closed month, even repeating an earlier withdrawal gets 409 `month_closed`. An id that isn't of that client and month gets 404.

### People
- A contact may see a shared ticket's title, and how many of their ticket's seconds went to other tickets and other clients, but never whose the other time was.
- Whoever adds a client is its first account manager. If an account manager loses their role, every manager gets their warnings.
- Nobody is both a contact and on the agency's staff. Nobody changes their own role, and no account is deleted. Anyone can find out that an account's name is taken.
