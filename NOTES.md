# Notes

## Open questions about the spec
- **Who gets time in which several timers run?** It's divided equally among the tickets. The other reading, that the newest timer takes it all, would let a restart move time from one client to another.
- **How soon is "immediately"?** Within 60 seconds. The new timer then starts where the last one stopped, so the pause counts as work.
- **What did a person "really work"?** Every second in which at least one of their timers ran.
- **Do rush and after-hours rates multiply?** No. The higher one applies.
- **What does a hard cap count?** Charged minutes, after rounding and rates.
- **How does a warning reach a manager?** They ask for it, at `GET /warnings`. The service sends no mail.
- **Who vouches for a client's contact?** A manager. The service can't tell if that's really the manager's own second account, or a colleague whose role was taken away for the occasion. So a statement lists each consent, with who gave it and which manager had added them. The alternative is that only an existing contact may add another.
- **May a manager lift a hard cap from next month on?** Yes, by an amendment, which the client doesn't have to accept. One that leaves out `hard_cap_minutes` has no cap. The alternative is that raising or dropping a cap needs a contact's consent.
- **Can a consent be withdrawn?** No, even for a month that's years away, or if its giver was added by mistake and has been removed. The alternative is to let a contact lower one until its month begins.
- **Should a forgotten timer go on charging?** It does, past 24 hours and after its owner has lost their role, until someone corrects it. The month can't be closed meanwhile. The alternative is to stop counting at either point.
- **Is a shared fix rounded before or after it's divided?** After, for each client. With the default terms and 200 clients, a 95-minute fix is free, and a 100-minute one is charged as 50 hours in all. The alternative is to round the fix once, and divide that.
- **Does a restart count against the quota of 200 timers a day?** Yes, so one can be refused, and the person's other running tickets then get all of their time. The alternative is that a restart reopens the stopped timer.
- **What may a client learn of work for others?** Showing how raw time became billed time tells them how many of their ticket's seconds went to other tickets and to other clients. From those they can work out about how many tickets ran, and how many sites share a fix, but not whose. All of a shared ticket's clients see its title, so staff shouldn't name one there.

## Rules that must always hold
1. Before rounding, the time assigned to clients equals the time that the person really worked.
2. Stopping and immediately restarting a timer never raises a charge.
3. Work beyond my hard cap is held until I consent, and no staff or manager's account can consent for me. I can see who gave each consent.
4. Once my month is closed, its charges don't change.
5. My account manager is warned before estimates outrun my retainer.
6. No other client sees my contract, my work or my charges.

## Other rules
- Times count in whole seconds. Two of a person's timers on one ticket count once.
- Work that's entered or corrected by hand is taken as written, so a gap in it stays a gap. A start within 60 seconds of its end carries on from it, unless there's a stop to carry on from. Such work can't end in the future, or begin before 1971-01-02.
- A running timer counts up to now. After 24 hours it can't just be stopped, and has to be corrected or deleted.
- A person may start 200 timers in a UTC day, and have 50 running, one for each ticket.
- A block goes to the nearest minute before the contract's rounding, so one under 30 seconds is free.
- A block that's partly after hours has its rounded minutes divided in the same proportion. Fractions of a minute go to the client.
- Office hours go by what the client's clocks show, even in an hour that they repeat.
- Months begin at midnight in the client's time zone, which can't be changed. A block that crosses into a new month is rounded in each. A timesheet's month is in UTC.
- Unused retainer minutes don't roll over, and held minutes stay in their own month.
- A client's first contract covers all time before its first amendment.
- A ticket's clients and its rush flag are fixed while it has timers. To mend one, move its timers to a new ticket.
- The blocks that began last are the ones held. Consent may come before the work or after the month has closed. A month may have 1,000 consents, and repeating the last one changes nothing.
- A month can be closed a minute after it ends, once no running timer affects it, and can't be reopened. After that, a timer that has a part in it, or overlaps work that has, can't be added, changed or deleted.
- A forecast supposes that what's left of every open estimate is worked this month, in office hours. The first warning comes at 80% of the retainer.
- Whoever adds a client is its first account manager. If an account manager loses their role, every manager gets their warnings.
- Nobody is both a contact and on the agency's staff. Nobody changes their own role, and no account is deleted. Anyone can find out that an account's name is taken.
