# Notes

## Open questions about the spec
- **How far ahead does waste count?** Every pack in a kit that nobody uses expires in the end, so with no limit no rotation would ever help. Waste is counted up to a horizon, which the coordinator sets with the round.
- **May packs go to a kit that's earlier in the round?** Not in one plan, which visits each kit once and ends on the day it began. A plan can be made for the stops in any order, so walking the round backward now and then serves the quiet kits at its end.
- **Is filling a short kit from the inspector's spares a swap?** No. It takes nothing from any kit, so it doesn't have to reduce waste. Moving packs between kits always does, so a short kit isn't filled from another kit's surplus unless that saves packs.

## Rules that must always hold
1. A swap never leaves a kit below its required contents.
2. Expired packs never count toward a kit's required contents, and are never left in a kit.
3. The inspector is never told to leave more than they are carrying at that stop.
4. Every swap reduces projected waste.
5. No pack is lost or made up: what's taken from one kit is in the bag or in another kit, once.
6. Whatever a kit would still be short of after the round is on the purchase list.
7. A keeper changes only their own kits, and only a coordinator sets what a kit requires.
