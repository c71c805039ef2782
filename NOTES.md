# Notes

## Open questions about the spec
- **Should a stop that an older release recorded still be undone?** It isn't, unless its lists are empty. Those releases didn't note recounts, so undoing it could break rule 15. That only matters on the day of an upgrade, when the inspector has to recount instead. The alternative is to allow it, and risk counting packs twice on that day.

## Rules that must always hold
1. A swap never leaves a kit below its required contents, or shorter by the next round.
2. Expired packs never count toward a kit's required contents, and are never left in a kit.
3. The inspector is never told to leave more than they are carrying at that stop.
4. Every swap reduces projected waste, as the lists carry it out. When it's shown or recorded, leaving it out would still waste more, and no pack is taken unless the rest of the round lowers that supply's waste, both in all and in the kits of that swap's group.
5. No pack is lost or made up: what's taken from one kit is in the bag or in another kit, once.
6. Whatever a kit would still be short of after the round is on the purchase list.
7. A keeper changes only their own kits, and only a coordinator sets what a kit requires.
8. A new plan is open, and an open plan stays open to its end if nothing else changes that day.
9. No supply is added whose name differs from another's only in capitals, or in the spaces around it, even zero-width ones.
10. Held packs are really in the bag, each is held for one kit, and the inspector is never told to leave one elsewhere while it's held.
11. Every carry-over saves packs, although they arrive a round late, and counting all that's already held for that kit.
12. Turning `carry_over` on never raises a plan's `waste_after` or any of its purchases.
13. If a stop is recorded and undone straight away, all is as it was before.
14. If it's then recorded again, all is as if it had been recorded once.
15. An undo never changes a count that someone has recounted since the stop.
16. Recording a stale plan's stop never raises projected waste.

## Other rules
- A pack is in date through its expiry date. One dated 9999-12-31 is shown as undated.
- A kit's pace is what it used in the last 90 days. In a younger kit, that's spread over its age, or over 30 days at least. Nothing is inferred for days when it was empty.
- The projection has a kit use whole packs at that pace from tomorrow on, earliest expiry first. The bag uses none. Packs that have already expired aren't projected waste.
- Waste counts up to the horizon, which the coordinator sets with the round.
- Until it's set, the round has no stops, comes every 30 days, has a horizon of 180 and has `carry_over` off.
- A kit is short by what it needs to still hold its required contents at the next round, after its projected use and expiries. `missing` is the part that it lacks today. It's never short of a supply that it doesn't require.
- Filling a short kit from the bag isn't a swap, so it needn't save packs.
- A swap must save packs both as it's planned and against the finished plan without it, even if a kit then stays short and goes on the purchase list. One that stops saving makes the plan stale.
- A swap only uses spares that short kits among the plan's stops need if it makes up as much of their shortfall.
- A kit that's already below its required contents gives up packs only if the same stop fills it.
- Spares go first to kits that are missing packs today, and then to those that will be, in the order of the round. They're the freshest, unless that would undermine a swap. Then kits that are in no swap get the oldest that last until the next round.
- No stop both takes and leaves packs of one supply and date.
- The purchase list covers kits that aren't among the plan's stops, even if the bag has spares. It assumes that what's bought lasts until the next round.
- Buying the list for an empty bag clears it for the kits on the round, if those packs outlast the horizon. Otherwise, or if the bag held spares, the next plan may choose other swaps and ask for more.
- A plan's `waste_before`, `waste_after` and `packs_saved` are as of when it was made. Its purchases are worked out again each time that it's shown, even once it's finished. They last until its `next_round`, which is counted from the day that it's shown.
- A plan's swaps of one supply form a group if they share a kit, directly or through other swaps. A kit that gives a replacement counts, and the bag links nothing. So does the kit that a carry-over is held for. Groups stay the same as stops are done. Spares that are left in a group's kits count toward what it saves.
- An unfinished plan lapses when its day ends. It's stale while any stop that's left would break rule 1, 2, 3 or 10 or is at a retired kit, or a swap that hasn't reached its taker would save nothing, or, from some stop up to the one that takes a swap's aging packs, the rest of the round wouldn't lower that supply's waste, in all or in that swap's group. That goes by today's stock, paces and horizon. Its lists aren't shown then.
- A stale plan's next stop can still be recorded, unless that would raise the forecast's waste of any supply, or the trouble is at that stop or in one of its swaps, or one of those has packs to take and the rest of the round wouldn't lower that supply's waste, in all or in its group. Beyond that, packs that are missing from the bag only hold up the stop that would leave them.
- An open plan's stop may raise the waste on the way to lowering it.
- A stop's `plan_stale` or `plan_lapsed` says to recount the kit and the bag before a new plan, if the stop was already made. An undo's `plan_lapsed` says so if it wasn't, and an undo at a retired kit says to recount the bag.
- To carry on from a stale or lapsed plan, or to skip a kit, start a plan for the kits that are left. What was taken stays in the bag.
- Newly entered expired packs don't make a plan stale. A stop discards all the packs of each date on its list, and those of other dates stay until the next plan. Those in the bag stay listed until it's recounted.
- A use of packs that the kit isn't known to hold is refused. Striking a use corrects the pace, and doesn't put the packs back.
- A supply's name is kept as typed, and it can't be renamed or removed. Capitals go by Unicode's rules, so É is é and SS is ß, but Turkish İ and ı aren't i and I. Accents count, whether they're typed as one character or two.
- A supply, a kit or an account can't be given a blank name: one of only spaces (even zero-width ones), tabs or line breaks. Any mix of those is ignored at either end of a supply's name, whether it's new or stored. Blank or clashing names that are already stored go on working.
- A kit's new or changed name is refused if it's exactly another kit's. Names that are already shared may stay.
- Retiring a kit deletes its stock, its uses and its stop.
- There may be 200 kits and 100 supplies. A request counts up to 100,000 packs, and can't enter a supply's 31st expiry date in one kit, or in the bag if that date has passed. Recording or undoing a stop may bring more together.
- A new date that's undated or in date is only refused in the bag if that has in-date spares of 30 dates of the supply. Dates that are expired or wholly held don't count toward that. A date that's already in a kit or the bag is never refused there.

### Carry-overs and holds
- `carry_over` only decides whether new plans and previews have carry-overs. They're planned last, for the waste that the other swaps and the restocking leave.
- A carry-over is a swap that takes a kit's aging packs, and holds them for another kit on the regular round that the plan doesn't visit later. Of those, it's the one that could use the most. That kit may give the replacement itself. Spares in the bag are never carried over.
- The packs are due on the plan's `next_round` as of when it was made, even if the round is changed afterward.
- Every rule for swaps and groups applies to a carry-over until its packs are taken. Until then, the plan is also stale while its taker is retired or off the round.
- The taker's own stop can be recorded when a carry-over for it has fallen through, unless it gives the replacement or would raise the waste.
- A hold begins when the giver's stop is recorded. Unless that's undone, it ends when a plan that visits its kit is started, when its due day has passed, or when its kit is retired or taken off the round. Its packs are then spares, and putting the kit back doesn't hold them again.
- To a plan or a preview that visits a kit, what's held for that kit is spares, in `waste_before` too. A preview ends no hold.
- Held packs are projected to join their kit at the end of the due day, and any that go unused are that kit's waste. They aren't spares, and never count toward required contents or lower a purchase.
- Recounting the bag lower removes that date's spares first, and then its held packs, from the end of `held`.
- `spares_wanted` is how many more replacements, outlasting the horizon, further carry-overs would need if the purchases were already in their kits. It's fixed when the plan is made, and empty while `carry_over` is off. It's only advice: once they're bought, the next plan may use them for other swaps, and ask for more.

### Undoing a stop
- Only the current plan's last recorded stop can be undone, and only on the day that the plan was made. The plan may be open, finished or stale.
- An undo says that the stop wasn't made, so it's no swap and leaves nothing: the kit may be short again, and has its expired packs back. That's as many as were really discarded, even if the list had another number.
- An undo gets `cannot_undo` if, since the stop was last recorded, a supply and date on its `leave`, `take` or `discard` has been recounted in its kit or in the bag, even to the same number. A recount is a `PUT` that was accepted.
- Other recounts stay, and so do uses and packs that were added by `POST`. A stop is undone whole or not at all, so it gets `cannot_undo` while the kit lacks any pack that it left, or the bag any that it took. So does a stop whose kit is retired.
- A `cannot_undo` that's about packs gives one supply's name and expiry date, or says that they're undated, and says to recount the kit and the bag and start a new plan.
- An undo takes what the stop added off each hold, as far as that's still held. Packs that are in any other hold stay in the bag, and the undo is refused if it needs them.
- The holds that ended when the plan was started stay ended, even once its first stop is undone.
- A stop that an older release recorded can only be undone if its lists are empty. An older server that's left running beside this one doesn't note its recounts or check for them.
