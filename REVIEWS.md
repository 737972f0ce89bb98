# Reviews

## 2027-01-08, at e22fa62
One bug, which needs a large agency. I found no wrong charge, leak or panic.

### Bug: in a busy month of shared work, a manager gets no warnings
- **Input.** One manager has 200 clients, each with a retainer of 600 and the default terms. There are 20 tickets with no estimate, each shared by all 200. On each day from 2027-01-01 to 01-07, 157 people each log 70 minutes on every one of them, beginning the first at 08:00 and another every half hour. That's 21,980 timers in the current month, about what README.md's 50 people log in 22 days. The last client also has a ticket of their own, with an estimate of 700. The manager asks for `GET /warnings`.
- **Right answer.** 200, with that client as `over_retainer`, by SPEC.md and rule 5. The client's own forecast says so in 0.15 s.
- **What it did.** 504 after 30 s on an idle server with 4 cores, and the same with `limit=1`.
- **Nearby.** With 25-minute timers that never overlap, it answers in 22 s. With random timers, of which just one in 20 is on a shared ticket, it takes 13 s.

### For the owner to decide
I saw each of these. They follow README.md or NOTES.md, but could hurt someone.
1. **Widely shared work can be free, however much there is.** Those 25-minute timers come to over 9,000 hours, or 45 for each client. The client that I checked was charged 0, since each part is under 30 seconds. You accepted that for one fix. Should such parts add up over a month?
2. **Closing a month blocks corrections for good** (the question in NOTES.md). Once Bolt's empty October is closed, October work that was filed under Acme can't go to Bolt, and Acme stays charged 60. Removing a wrong rush flag gets a plain 200, while the closed month stays at 90.
3. **The way around that drops a write-off.** Fix has a closed October, and all 60 of its November minutes are written off. Move November's timer to a new ticket that's shared with Cask, as README.md advises, and Acme is billed 30 of them, with no warning.
4. **A closed month keeps a title that gives a client away.** Add Bolt to "Acme: breach", close Bolt's month, and rename the ticket. Bolt's contact still reads the old title, and nothing can remove it.
5. **Staff can get around `work_begun`** if all of a ticket's timers are their own. Sam moved his timer to a spare ticket, marked Fix as rush, and moved it back. Acme went from 60 to 90 with no manager.
6. **A restart's pause is charged, even if it went to other work.** Two seconds of work, a 40-second pause, and a start that's stopped at once go from 0 minutes to 15. If the pause was spent on Bolt's ticket, Acme is assigned half of Bolt's time.
7. **A warning can come after the retainer is gone.** With a retainer of 600 and an after-hours rate of 200, an estimate of 420 is `on_track`. Log just those 420 minutes for a Saturday, and 840 are charged.
8. **Odd seconds can keep going to the same clients.** Of 200 evenly spaced 10-second scraps, seven equal clients got 200 or 400 seconds each.
9. **A slow write holds up everyone's timers.** Reordering a ticket's 200 clients, with 109,500 timers in closed months, got 422 `over_cpu` after 10 s. A timer that was started meanwhile began 9 s late. Closing a month got the same 422 with 2,500 timers running on such tickets, and took 3 s with 1,250.
10. **A clock that's set back can make a closed month's due negative.** After November had used 30 of credit, I set it to October and raised November's retainer. `due_minutes` was -30.

### What I tried
- 220 random runs of timers, corrections, write-offs, consents and closings, with restarts, against a separate model that goes second by second. All agreed but two, both for Havana in late 2026, which I put down to the model's older time zone data. Months' starts in every zone agreed until October 2026.
- README.md's examples, and odd times, zones, office hours, text, patches and cursors.
- Strangers, both quotas, retried write-offs, two managers demoting each other, and a correction racing a close and two write-offs.
- A kill during writes, which lost nothing that was acknowledged. A data file that's cut short is refused after a clean stop. After a kill, the store opens what's left of it, and logs a line.
