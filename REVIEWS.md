# Reviews

## 2027-01-07, after undoing a stop was added
Day 1 is tomorrow. Unless it says otherwise, a case has one supply, kits that were added today, and a round every 30 days with a horizon of 180.

### Bug
**A supply can be added twice if a zero-width space is at either end of its name.** It's minor, but a supply can't be renamed or removed.
- Input: `POST /supplies` with `{"name": "dressing"}`, and then with `{"name": "dressing\u200b"}`. The same goes for `"\u200bDressing"`, `"dressing \u200b"`, `"dressing\u2060"` and `"\ufeffdressing"`. Such characters come with names that are pasted from a web page or read from a spreadsheet's export.
- Right answer: 409 `name_taken`. Rule 9 in NOTES.md rules out a name that differs only in the spaces around it, and NOTES.md counts zero-width ones as spaces. So does the program, which refuses `"\u200b"` as blank.
- What it did: 201 for each. The supplies print alike on the inspector's lists, and packs under one are never swapped for another's.

### For the owner to decide
README.md or NOTES.md allows each of these. I saw each happen, and each could hurt a user.

1. **A stale plan's stop can be accepted and add waste, when the next stop is already impossible.** The round is A, B, C. A has 6 of day 150. B has used 1, and has 5 of day 29. C has used 6, and has 25 of day 150. The plan moves 5 from A to B, and B's own 5 to C. Then A logs 1 use and B 5, of packs entered just for that, and B gets 25 of day 150 and is set to require 31. The plan is `stale`, but stop 1 gets 204, and the forecast's waste goes from 1 to 5. Stop 2 gets 409 `plan_stale`, and a preview for B and C still wastes 5. Should a stop be refused if the stop that's to get its packs can't be done?
2. **An undo after a recount counts packs twice, and the next plan can then empty the kit.** This is the open question in NOTES.md. The Lobby requires 3 and has 6 of day 100. The Workshop requires 3, has used 3 and has 6 of day 900. Stop 1, which takes 3, is recorded by mistake. The keeper recounts the Lobby's 6, and the undo gets 204 and makes them 9. The next preview takes 6, which is all that the Lobby really has. Nothing warns of it.
3. **One use can keep a mistaken stop from being undone.** The Lobby's 3 of day 100 are recorded as replaced by 3 of day 900, but the door was locked. Its keeper then uses one. Naming day 100 gets 409 `not_in_stock`, and naming no date takes a pack of day 900. The undo then gets `cannot_undo`, even once that use is struck.
4. **Held packs can fill the bag's 30 dates, so that purchases can't be entered.** The Workshop comes first, requires 3, has used 15 and has 18 of day 900. Then come 30 quiet kits, which each require 1 and have 1, of days 100 to 129. With `carry_over` on and 30 spares of day 900, the round holds all 30. `POST /bag` with any new date then gets 409 `too_many_dates`, so README's routine can't be followed for that supply until held packs are delivered or counted away.
5. **A swap can move waste just past the horizon.** The Lobby requires 3 and has 3 of day 100, the Workshop has used 3 and has 18 of day 181, and the bag has 3 of day 900. The swap is said to save 3. With a horizon of 365, the forecast's waste is 3 both before and after it.
6. **Starting a plan ends a hold for good, even if that kit's door is then locked.** With 3 held for the Workshop, a plan for the whole round is started. A preview that skips the Workshop leaves those 3 in a short Van that uses none, and the waste that was 0 is 3.
7. **Stock within the limits can be too slow to plan at all.** With 200 kits, 100 supplies, 15 dates of up to 100 packs over five years, a five-year horizon and `carry_over` on, `POST /plans` got 503 "it can't be done now" after 5 minutes. With 30 supplies and 10 dates it took 80 s. With 60 kits, 20 supplies and 8 dates it took 2.5 s, so "dozens of kits" are fine.

### What else I tried, on the built server
None of this found a fault.
- 188 random organizations of 2 to 8 kits and 100 supplies, over three rounds each, with carry-overs and without, against a separate model. It checked the lists, waste, purchases and handing out of spares, that each plan stays open, and undoing whole rounds.
- 1,226 small random plans. Those with swaps were walked while uses, counts, required contents and the round changed. Each stop that was accepted was undone and recorded again.
- Stops and undos sent at once to two servers on one database, one of which was killed meanwhile. Stops while keepers log uses in 200 kits. A change of day.
- A stranger and a keeper on others' routes, repeated idempotency keys, odd names, dates, numbers and fields, paging, and README's example.
