# Reviews

## 2027-01-07, after undoing a stop was added
Day 1 is tomorrow. Unless it says otherwise, a case has one supply, kits that were added today, and a round every 30 days with a horizon of 180.

### Bug
**A supply can be added twice if a zero-width space is at either end of its name.** It's minor, but a supply can't be renamed or removed.
- Input: `POST /supplies` with `{"name": "dressing"}`, and then with `{"name": "dressing\u200b"}`. The same goes for `"\u200bDressing"`, `"dressing \u200b"`, `"dressing\u2060"` and `"\ufeffdressing"`. Such characters come with names that are pasted from a web page or read from a spreadsheet's export.
- Right answer: 409 `name_taken`. Rule 9 in NOTES.md rules out a name that differs only in the spaces around it, and NOTES.md counts zero-width ones as spaces. So does the program, which refuses `"\u200b"` as blank.
- What it did: 201 for each. The supplies print alike on the inspector's lists, and packs under one are never swapped for another's.

### For the owner to decide
README.md or NOTES.md allows each of these. I saw each happen, and each could hurt a user.

1. **A stale plan's stop can be accepted and add waste, when the next stop is already impossible.** The round is A, B, C. A has 6 of day 150. B has used 1, and has 5 of day 29. C has used 6, and has 25 of day 150. The plan moves 5 from A to B, and B's own 5 to C. Then A logs 1 use and B 5, of packs entered just for that, and B gets 25 of day 150 and is set to require 31. The plan is `stale`, but stop 1 gets 204, and the forecast's waste goes from 1 to 5. Stop 2 gets 409 `plan_stale`, and a preview for B and C still wastes 5. Should a stop be refused if the stop that's to get its packs can't be done?
2. **An undo after a recount counts packs twice, and the next plan can then empty the kit.** This is the open question in NOTES.md. The Lobby requires 3 and has 6 of day 100. The Workshop requires 3, has used 3 and has 6 of day 900. Stop 1, which takes 3, is recorded by mistake. The keeper recounts the Lobby's 6, and the undo gets 204 and makes them 9. The next preview takes 6, which is all that the Lobby really has. Nothing warns of it.
3. **One use can keep a mistaken stop from being undone.** The Lobby's 3 of day 100 are recorded as replaced by 3 of day 900, but the door was locked. Its keeper then uses one. Naming day 100 gets 409 `not_in_stock`, and naming no date takes a pack of day 900. The undo then gets `cannot_undo`, even once that use is struck.
4. **Held packs can fill the bag's 30 dates, so that purchases can't be entered.** The Workshop comes first, requires 3, has used 15 and has 18 of day 900. Then come 30 quiet kits, which each require 1 and have 1, of days 100 to 129. With `carry_over` on and 30 spares of day 900, the round holds all 30. `POST /bag` with any new date then gets 409 `too_many_dates`, so README's routine can't be followed for that supply until held packs are delivered or counted away.
5. **A swap can move waste just past the horizon.** The Lobby requires 3 and has 3 of day 100, the Workshop has used 3 and has 18 of day 181, and the bag has 3 of day 900. The swap is said to save 3. With a horizon of 365, the forecast's waste is 3 both before and after it.
6. **Starting a plan ends a hold for good, even if that kit's door is then locked.** With 3 held for the Workshop, a plan for the whole round is started. A preview that skips the Workshop leaves those 3 in a short Van that uses none, and the waste that was 0 is 3.
7. **Stock within the limits can be too slow to plan at all.** With 200 kits, 100 supplies, 15 dates of up to 100 packs over five years, a five-year horizon and `carry_over` on, `POST /plans` got 503 "it can't be done now" after 5 minutes. With 30 supplies and 10 dates it took 80 s. With 60 kits, 20 supplies and 8 dates it took 2.5 s, so "dozens of kits" are fine.

### What else I tried, on the built server
None of this found a fault.
- 188 random organizations of 2 to 8 kits and 100 supplies, over three rounds each, with carry-overs and without, against a separate model. It checked the lists, waste, purchases and handing out of spares, that each plan stays open, and undoing whole rounds.
- 1,226 small random plans. Those with swaps were walked while uses, counts, required contents and the round changed. Each stop that was accepted was undone and recorded again.
- Stops and undos sent at once to two servers on one database, one of which was killed meanwhile. Stops while keepers log uses in 200 kits. A change of day.
- A stranger and a keeper on others' routes, repeated idempotency keys, odd names, dates, numbers and fields, paging, and README's example.

## 2027-01-07, a second look at the same code
I looked where the review above didn't, and found no new bug. Its bug and its seven gaps are still open. The cases have the same defaults. To let days pass, I moved the saved dates back.

### For the owner to decide
I saw each of these happen. In the first two, README.md promises more than the program does, but the program's way could fairly be wanted. README.md or NOTES.md allows the rest.

1. **Held packs can be left in a kit that uses none, even if README's routine is followed.** README.md says that the next plan "leaves them where they'll be used", but NOTES.md puts short kits first.
   - The round is Workshop, Lobby, Store, with `carry_over` on. Each is 30 days old and requires 3, and the bag is empty. The Workshop has used 3 and has 12 of day 900. The Lobby has 3 of day 100, and the Store 3 of day 31.
   - The round is walked, and holds the Lobby's 3 for the Workshop. On day 30 the Workshop logs 3 more, just as projected. The preview has no purchases and no `spares_wanted`.
   - That plan leaves the held 3 in the Store, and the forecast's waste goes from 3 back to 6. With 3 new packs in the bag, the Workshop gets them and the waste stays 3, but nothing says to buy those. Should the preview ask for them?
2. **A repeated `idempotency-key` doesn't always stop a repeat.** README.md says that it does, with no exception.
   - `POST /accounts/2/token`, sent twice with one key, gives two tokens, and the first then gets 401. So a late duplicate can lock out someone who was just given theirs.
   - A key is forgotten after 24 hours. A use that was sent again 25 hours later was logged twice, and took a second pack off the count.
3. **A stop that has really been made can't be recorded once the plan is stale or has lapsed.** The Lobby requires 3 and has 3 of day 100, the Workshop has used 3 and has 6 of day 900, and the bag has 3 of day 900. The inspector reads the lists and swaps the Lobby's packs. If the Workshop's use is struck before stop 1 is sent, that gets 409 `plan_stale`. If it's sent the next day, it gets 409 `plan_lapsed`, and the next preview says to leave 3 of day 900 that are no longer really in the bag. Neither refusal says to recount the kit and the bag first.
4. **Starting a plan silently ends one that's being walked.** With the kits of case 3, stop 1 is recorded, and `POST /plans` is sent again. It gets 201, and stop 2 of the first plan and the undo of its stop 1 both get 404. Had stop 1 been a mistake, only recounts could now mend it. Should an open plan with recorded stops be replaced only on request?
5. **A busy kit that stays empty comes to look quiet.** The Workshop is a year old, requires 10, has just used its last 30, and the purchase list asks for 20. If it's still empty 90 days later, the list asks for 10, and an earlier quiet kit's aging packs aren't sent to it although the bag could replace them.
6. **A supply that's new to an old kit is projected too slowly.** Its uses are spread over 90 days, since only the kit's age counts. A year-old kit requires 10, has used 30 of a supply that was added today, and has 20 left. It's projected to use 10 in the next 30 days, so nothing is bought.
7. **Expired packs in the bag are on no discard list, and can keep purchases from being entered.** With 30 expired dates of a supply in the bag, even after a whole round, `POST /bag` with a new date gets 409 `too_many_dates`. It takes a recount to zero to clear each date.

### What else I tried, on the built server
None of this found a fault.
- 448 plans of 25 supplies in 56 organizations, with rounds that came early, on time or late, were left half done, or had their stops, interval and horizon changed. 187 began with packs held. Each matched its preview and stayed open, and its undos restored the saved stock and holds. Each that was finished wasted what it said, and bought nothing for a visited kit that the spares left over could cover.
- 2,380 plans of one supply with up to 100,000 packs of a date. Each was open, and took under 0.05 s.
- A whole round of 200 kits and 100 supplies, which ended with 152,696 holds, and then the next round's plan. The stops that I timed took 2 to 4 s. Keepers' writes all got through during such stops, six previews at once and eight requests for the plan.
- Upgrading from two earlier releases in the middle of a round, with the old server still running and both recording stops.
- 26 callers logging uses in one kit at once, and retries while the database's connections were being cut. The counts were exact.
- One idempotency key on other routes, kits, bodies and callers. A plan with no stops, a preview of 200 named stops, discarding and restoring packs dated year 1, and misspelled or distant time zones.
