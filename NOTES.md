# Notes

## Rules that must always hold
1. A swap never leaves a kit below its required contents, or shorter by the next round.
2. Expired packs never count toward a kit's required contents, and are never left in a kit.
3. The inspector is never told to leave more than they are carrying at that stop.
4. Every swap reduces projected waste, as the lists carry it out. When it's shown or recorded, leaving it out would still waste more, and no pack is taken unless the rest of the round lowers that supply's waste, both in all and in the kits of that swap's group.
5. No pack is lost or made up: what's taken from one kit is in the bag or in another kit, once.
6. Whatever a kit would still be short of after the round is on the purchase list.
7. A keeper changes only their own kits, and only a coordinator sets what a kit requires.
8. A new plan is open, and an open plan stays open to its end if nothing else changes that day.
9. No supply is added whose name differs from another's only in capitals, or in the spaces around it, even zero-width ones.
10. Held packs are really in the bag, each is held for one kit, and the inspector is never told to leave one elsewhere while it's held.
11. Every carry-over saves packs, although they arrive a round late, and counting all that's already held for that kit.
12. Turning `carry_over` on never raises a plan's `waste_after` or any of its purchases.
13. If a stop is recorded and undone straight away, all is as it was before. If it's then recorded again, all is as if it had been recorded once.
14. An undo never changes a count that someone has recounted since the stop.
15. Recording a stale plan's stop never raises projected waste.

## Other rules

### Stock and the projection
- A pack is in date through its expiry date. One dated 9999-12-31 is shown as undated.
- A use of packs that the kit isn't known to have is refused. A use that names expired or undated packs counts toward the pace like any other. Striking a use corrects the pace, and doesn't put the packs back.
- A kit's pace is what it used in the last 90 days. In a younger kit, that's spread over its age, or over 30 days at least.
- The projection has a kit use whole packs at that pace from tomorrow on, earliest expiry first. The bag uses none. Packs that have already expired aren't projected waste.
- Until it's set, the round has no stops, comes every 30 days and has `carry_over` off.
- Retiring a kit deletes its stock, its uses and its stop.

### Names
- A supply, a kit or an account can't be given a blank name: one of only spaces (even zero-width ones), tabs or line breaks.
- A supply's name is kept as typed. When it's compared with the others, any mix of those blanks is ignored at either end of both. Capitals go by Unicode's rules, so É is é and SS is ß, but Turkish İ and ı aren't i and I. Accents count, whether they're typed as one character or two.

### Swaps, spares and purchases
- A kit is short by what it needs to still have its required contents at the next round, after its projected use and expiries. `missing` is the part that it lacks today. It's never short of a supply that it doesn't require.
- A swap must save packs both as it's planned and against the finished plan without it, even if a kit then stays short and goes on the purchase list. Filling a short kit from the bag isn't a swap, so it needn't save packs.
- Spares go first to kits that are missing packs today, and then to those that will be, in the order of the round. They're the freshest, unless that would undermine a swap. Then kits that are in no swap get the oldest that last until the next round. A swap only uses spares that short kits among the plan's stops need if it makes up as much of their shortfall.
- A kit that's already below its required contents gives up packs only if the same stop fills it.
- No stop both takes and leaves packs of one supply and date.
- A stop discards all the packs of each date on its list. Expired packs of other dates stay until the next plan, and entering them doesn't make a plan stale.
- The purchase list covers kits that aren't among the plan's stops, even if the bag has spares. It assumes that what's bought lasts until the next round. Buying it for an empty bag clears it for the kits on the round, if those packs outlast the horizon. Otherwise, or if the bag had spares, the next plan may choose other swaps and ask for more.
- A plan's `waste_before`, `waste_after`, `packs_saved` and `spares_wanted` are as of when it was made. Its purchases are worked out again each time that it's shown, even once it's finished. They last until its `next_round`, which is counted from the day that it's shown.

### Stale plans
- A plan's swaps of one supply form a group if they share a kit, directly or through other swaps. A kit that gives a replacement counts, and so does one that packs are to be held for, but the bag links nothing. Groups stay the same as stops are done. Spares that are left in a group's kits count toward what it saves.
- An unfinished plan that hasn't lapsed is stale, going by today's stock, paces and horizon, while any of these is so:
  - A stop that's left is at a retired kit, or would break rule 1, 2, 3 or 10.
  - An unfinished swap would save nothing, or is a carry-over for a kit that's retired or off the round. A swap is finished once it reaches its taker, and a carry-over once its packs are taken.
  - From some stop up to the one that takes a swap's aging packs, the rest of the round wouldn't lower that supply's waste, in all or in that swap's group.
- A stale plan's next stop can still be recorded, unless the trouble is at that stop or in one of its swaps, or it would raise the forecast's waste of any supply, which only an open plan's stop may do. Packs that are missing from the bag only hold up the stop that would leave them, and a carry-over only holds up its taker's stop if that gives the replacement.

### Carry-overs and holds
- `carry_over` only decides whether new plans and previews have carry-overs. They're planned last, for the waste that the other swaps and the restocking leave.
- A carry-over is a swap, and every rule for swaps and groups applies to it. Its packs are held for another kit on the regular round that the plan doesn't visit later. Of those, it's the one that could use the most. That kit may give the replacement itself. Spares in the bag are never carried over.
- The packs are due on the plan's `next_round` as of when it was made, even if the round is changed afterward. They're projected to join their kit at the end of that day, and any that go unused are that kit's waste. They never count toward required contents or lower a purchase.
- A hold ends for good when a plan that visits its kit is started, when its due day has passed, or when its kit is retired or taken off the round. Its packs are then spares. A preview ends no hold, but like a plan it counts what's held for the kits that it visits as spares, in `waste_before` too.
- Recounting the bag lower removes that date's spares first, and then its held packs, from the end of `held`.
- `spares_wanted` is how many more replacements, outlasting the horizon, further carry-overs would need if the purchases were already in their kits. It's empty while `carry_over` is off. It's only advice: once they're bought, the next plan may use them for other swaps, and ask for more.

### Undoing a stop
- An undo says that the stop wasn't made, so it's no swap, and the plan may be open, finished or stale. The kit may be short again, and gets back as many expired packs as were really discarded, even if the list had another number. What the stop added comes off each hold, as far as that's still held.
- A stop is undone whole or not at all. It gets `cannot_undo` if any of these is so:
  - Its kit is retired.
  - An older release recorded it, and its lists aren't empty. Those releases noted no recounts, and one that's left running beside this one neither notes them nor checks for them.
  - Since it was last recorded, a supply and date on its `leave`, `take` or `discard` has been recounted in its kit or in the bag, by a `PUT` that was accepted.
  - The kit lacks any pack that it left, or the bag any that it took. Packs that are in any other hold can't make up for those.
- A `cannot_undo` that's about packs gives one supply's name and expiry date, or says that they're undated. Every `cannot_undo`, `plan_stale` and `plan_lapsed` says what to recount before a new plan is started.
