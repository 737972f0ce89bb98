# Reviews

## 2027-01-08, at e22fa62
One bug, which needs a large agency. I found no wrong charge, leak or panic.

### Bug: in a busy month of shared work, a manager gets no warnings
- **Input.** One manager has 200 clients, each with a retainer of 600 and the default terms. There are 20 tickets with no estimate, each shared by all 200. On each day from 2027-01-01 to 01-07, 157 people each log 70 minutes on every one of them, beginning the first at 08:00 and another every half hour. That's 21,980 timers in the current month, about what README.md's 50 people log in 22 days. The last client also has a ticket of their own, with an estimate of 700. The manager asks for `GET /warnings`.
- **Right answer.** 200, with that client as `over_retainer`, by SPEC.md and rule 5. The client's own forecast says so in 0.15 s.
- **What it did.** 504 after 30 s on an idle server with 4 cores, and the same with `limit=1`.
- **Nearby.** With 25-minute timers that never overlap, it answers in 22 s. With random timers, of which just one in 20 is on a shared ticket, it takes 13 s.

### For the owner to decide
I saw each of these. They follow README.md or NOTES.md, but could hurt someone.
1. **Widely shared work can be free, however much there is.** Those 25-minute timers come to over 9,000 hours, or 45 for each client. The client that I checked was charged 0, since each part is under 30 seconds. You accepted that for one fix. Should such parts add up over a month?
2. **Closing a month blocks corrections for good** (the question in NOTES.md). Once Bolt's empty October is closed, October work that was filed under Acme can't go to Bolt, and Acme stays charged 60. Removing a wrong rush flag gets a plain 200, while the closed month stays at 90.
3. **The way around that drops a write-off.** Fix has a closed October, and all 60 of its November minutes are written off. Move November's timer to a new ticket that's shared with Cask, as README.md advises, and Acme is billed 30 of them, with no warning.
4. **A closed month keeps a title that gives a client away.** Add Bolt to "Acme: breach", close Bolt's month, and rename the ticket. Bolt's contact still reads the old title, and nothing can remove it.
5. **Staff can get around `work_begun`** if all of a ticket's timers are their own. Sam moved his timer to a spare ticket, marked Fix as rush, and moved it back. Acme went from 60 to 90 with no manager.
6. **A restart's pause is charged, even if it went to other work.** Two seconds of work, a 40-second pause, and a start that's stopped at once go from 0 minutes to 15. If the pause was spent on Bolt's ticket, Acme is assigned half of Bolt's time.
7. **A warning can come after the retainer is gone.** With a retainer of 600 and an after-hours rate of 200, an estimate of 420 is `on_track`. Log just those 420 minutes for a Saturday, and 840 are charged.
8. **Odd seconds can keep going to the same clients.** Of 200 evenly spaced 10-second scraps, seven equal clients got 200 or 400 seconds each.
9. **A slow write holds up everyone's timers.** Reordering a ticket's 200 clients, with 109,500 timers in closed months, got 422 `over_cpu` after 10 s. A timer that was started meanwhile began 9 s late. Closing a month got the same 422 with 2,500 timers running on such tickets, and took 3 s with 1,250.
10. **A clock that's set back can make a closed month's due negative.** After November had used 30 of credit, I set it to October and raised November's retainer. `due_minutes` was -30.

### What I tried
- 220 random runs of timers, corrections, write-offs, consents and closings, with restarts, against a separate model that goes second by second. All agreed but two, both for Havana in late 2026, which I put down to the model's older time zone data. Months' starts in every zone agreed until October 2026.
- README.md's examples, and odd times, zones, office hours, text, patches and cursors.
- Strangers, both quotas, retried write-offs, two managers demoting each other, and a correction racing a close and two write-offs.
- A kill during writes, which lost nothing that was acknowledged. A data file that's cut short is refused after a clean stop. After a kill, the store opens what's left of it, and logs a line.

## 2027-01-08, again, at 19aab1f
Two more bugs, of which the second needs a large agency. I found no wrong charge, leak or lost write. The code is as it was for the review above, so that bug stands too.

### Bug: if a contract rounds down or to the nearest, a warning can come only after the retainer is gone
- **Input.** Acme's contract is `{"retainer_minutes":600,"increment_minutes":60,"rounding":"down"}`. Twelve people each have an open ticket of Acme's, with an estimate of 60. Each logs the last 59 minutes on theirs, in office hours, and starts its timer. The manager asks for `GET /warnings`.
- **Right answer.** A warning for Acme, by SPEC.md and rule 5. NOTES.md has a forecast suppose that the rest of each estimate is worked in office hours. Doing just that charges 720, with no ticket over its estimate.
- **What it did.** No warning, and the forecast was `on_track`, with 0 charged and 0 projected. A minute later, 720 were charged and 120 due. As I entered each ticket after work had begun on the last, there had been no warning at any point. If all twelve are entered first, there is one, but it goes away once each has a minute's work.
- **Nearby.** With `down`, the default increment and a retainer of 300, seven 45-minute tickets that are each 20 minutes in are `on_track` at 210, and end at 315. With `nearest` and an increment of 60, twelve such tickets go from 0 to 720. Rounding `up` erred only on the high side. The forecast's claims permit all this, and README.md gives the formula, but not that it can fall short.

### Bug: closing months of shared work fills memory, until the server can't start again
- **Input.** The server has 2 GB (`STET_MEMORY=2G`). There are 200 clients, who all share 20 tickets with titles of 40 bytes. On 22 days of October and of November, 50 people each log 25 minutes on every ticket, with no overlap. That's README.md's 22,000 timers a month, all shared. The manager closes each month for each client, and then stops and starts the server.
- **Right answer.** The months close, and the server starts on what it saved. README.md gives timings for an agency of this size, and doesn't say that closing needs memory. With October's timers, the server takes 27 MB.
- **What it did.** Closing October took it to 1.3 GB, and 149 of November's closings got 507. Then starting a timer, consenting and signing up got 507 too, and a contact's statement got 503. After a clean stop it wouldn't start: "the loaded data leaves no room to serve requests". No route gives that memory back. It did start with 4 GB.
- **Nearby.** With no limit set, it grew by 1.3 GB for each month. If those 50 people spend just ten minutes a day on one shared ticket, as in test/long_history.py, it's 90 MB a month. With 2 GB, closings and consents then get 507 from the 17th month.

### For the owner to decide
I saw each of these too, and the numbers go on from the list above.

11. **A manager can consent for a client, who can't tell.** Mia made the manager Bob an outsider and Acme's contact. He consented, and she gave him his role back. Acme's 120 held minutes were billed, and their real contact got 409 on lowering that. The statement shows only ids, which no route turns into names for a contact. Is that enough for rule 3's "I can see who gave each consent"?
12. **A holiday can end a cap.** Add a holiday to May, and then a cap from March. From May on there's no cap, though May's amendment never named one. You chose that, but nothing warns the manager, and an amendment can't be deleted.
13. **A retry after a day is done twice.** README.md says that a retry with the same `Idempotency-Key` is safe, and gives no limit. After 23 hours it was. After 25, a closed month's write-off of 45 gave 90 of credit, which can't be withdrawn.
14. **Closing a month also freezes work outside it.** A timer ran from 23:30 on 30 November to 09:30. Once November is closed, its end can't be corrected to 00:30, so open December stays at 570 instead of 30. Nor can two hours be logged for one client if a minute of them overlaps another's closed work.
15. **A slip in a new client's terms can't be mended.** A retainer that's typed as 60 for 600 stands for this month, and a wrong time zone for good, even before there's any work. The client can't be deleted. Office hours can't close at 24:00 or run overnight.
16. **Nobody is warned of work that's logged late.** Logging 1,020 minutes for December in January left 300 due and 120 held, and `GET /warnings` was empty.
17. **Parallel timers multiply the rounding.** Five minutes with ten of one client's tickets running are charged 150, on the default terms.
18. **Nothing checks README.md's advice on upgrading.** On the first release (4b247d5), two clients with 1,000 sites each shared a 15-minute fix, and one closed the month with all 900 seconds. After the upgrade the other had 450 as well, and went from 0 charged to 22.
19. **A contact can use up memory for good.** The limit of 1,000 consents is for each month, up to the year 9998. One contact saved 745,000 in six minutes, which took over 100 MB.
20. **A very old running timer can't be removed.** With 14,600 later timers of its owner's on tickets for 200 clients, correcting or deleting it got 422 `over_cpu`. With half as many, correcting it took 0.8 s.

### What I tried
- Forecasts part of the way through a job, under each kind of rounding.
- Closing a large month for all 200 clients, in turn and at once, with restarts and memory limits. Also 60 large statements at once, 30,000 clients, 20,000 tickets for one client, and 240 amendments with 1,000 holidays each.
- Sessions after a new password and a kill, look-alike names, respelled ids, a role in a sign-up, repeats after losing a role, and a role racing a contact. Of eight starts at once, one was saved.
- Two servers on one folder, also through a link, a folder replaced while in use, and a file that can't grow. Each was refused, and nothing acknowledged was lost.
- Six random agencies that the first release saved. Their lines and bills were the same after the upgrade, but for item 18. Going back to that release was refused, and harmed nothing.

Item 13 ran in a scene with a simulated clock. For item 20, a scratch build saved the timers, so that one could start in the past, and the committed program then opened that data.
