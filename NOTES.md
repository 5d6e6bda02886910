# Notes

## Rules that must always hold
1. A worsening storm never postpones a bulletin that's already due. Nor does a weakening one, a lifted warning or a new rulebook. An excuse may take a deadline off the desk, but only as rule 9 allows.
2. We go on owing a storm's bulletins until a final bulletin is issued or a handover is acknowledged. An acknowledgement counts from when the neighbor accepted.
3. Each storm's bulletins are numbered 1, 2, 3 and so on, with no gap and no repeat.
4. A correction never satisfies a deadline.
5. No deadline slips by unrecorded: once it has passed, it was met on time, or it's in the season's record as just one of late, missing, released and excused. There's no exception.
6. A worse storm never gets less frequent bulletins than a milder one.
7. Only a supervisor changes the rulebook.
8. No bulletin is credited with a sudden change that happened after it went out.
9. An excuse never moves or removes a routine deadline that hasn't passed, never ends a type that a storm owes, and never calls off a change outside its range.
10. Only a supervisor or an admin excuses or revokes, and who did it, when and why is never lost.
11. An acknowledgement never lets us off a deadline that was due before the neighbor accepted.
12. A handover is never accepted before it was offered, and when its answer was really logged is never lost.
13. Logging a bulletin late never gives it more allowance than it had when it went out.
14. A position never calls for a special for a surge that was complete before its type started or its storm reopened.
15. A deadline that fell due when we no longer owed its type is never missing.

## Other rules that a user would notice
- Times are rounded down to the minute, so 06:00:59 is on time for 06:00. None may be in the future, except in an excuse's range, and a bulletin can't be dated before its storm was opened or reopened.
- A storm has one sequence of numbers, which all of its types share.
- A forecaster may date a bulletin earlier than the moment they log it, so each bulletin also shows when it was logged, and by whom.
- A bulletin that's logged late never clears a deadline that's already saved as missing. If the 12:00 bulletin is logged after the 18:00 one, it takes the next number and meets nothing. If the storm has closed meanwhile, it's refused.
- A bulletin that's dated before its type ended, and is logged once the type has started again, has the smaller of the allowance that it had and the one that the type started again with.
- A bulletin that's nearer to an overdue deadline than to one that a change of cycle has since brought is late for the overdue one.
- A storm's first deadline, and the first of a new cycle, is the cycle's next time after the current minute. A cycle that doesn't divide a day counts from the start of 1970.
- An early bulletin covers at most half of a new cycle, even if a time is then in the record twice. If the 12:00 bulletin goes out at 09:00 and the storm then goes hourly, 10:00, 11:00 and 12:00 are all owed, even if it goes straight back to the slow cycle.
- A position changes the timetable from when it's logged, and not from when it was observed. One that's older than the storm's current position only fills in the track.
- A position can't be withdrawn. Logging 8 knots for 80 and then putting it right counts as a surge.
- The forecaster logs `land_km` with each position. The service has no coastline.
- Landfall is `land_km` reaching 0. A new warning is one for a new zone, or a watch raised to a warning. One surge in the wind calls for one special, and the next is measured from there on, including any position that's logged again for the same time. That holds even if the type ends and starts again.
- A new rule, or a position that fills in the track, may make a surge out of older winds. The next position can then call for a special, but not if that surge was complete before the type started. A type that's removed from the rulebook and put back counts as new to it.
- A storm owes at most one special of each type, and only of the types that it owes, including one that the same change starts. A further change adds its reason, and the earlier deadline stands until a bulletin meets it or an excuse calls it off. So a special that's never issued is missing or released once, however many changes it was for. Opening a storm calls for none.
- A change that came from a position, and was saved before the service kept that position's time with it, counts as observed when the storm's current position was.
- Older builds kept less, so a change of cycle or allowance that one of them saved may not count for a bulletin that's dated before it. A type that one of them started counts, for rule 14, as started by its next position. A time that one saved outside the years 0000 to 9999 is still shown as it was saved.
- A bulletin shows `also_special` as it was sent, even on a special or a final, where it does nothing. One that was saved before there was such a field shows false.
- A final bulletin meets both the routine and the special deadline of its type. It can't be dated before the storm's latest position, or before a bulletin of a type that it ends, even one from before that type ended and started again.
- A final bulletin that was saved before the record had `released` has no such entries.
- Closing a storm drops the deadlines that haven't passed, clears its warnings and cancels any handover that's waiting. Only corrections, excuses, revocations and a new name are then accepted, until it's reopened.
- A bulletin of a type that the storm doesn't owe is refused.
- A type that's removed from the rulebook stays owed, on its last cycle, until its final bulletin. If a type moves to another desk, what's overdue moves with it.
- A handover can be offered to any neighbor, wherever the storm is, but only one can be waiting. A storm that's taken over from a neighbor starts at our number 1.
- Neighboring centers have no accounts. One of our forecasters logs the acknowledgement, with the name of the person who gave it.
- A deadline that fell due after the neighbor accepted, or in that minute, and had passed when the acknowledgement was logged, is in the record as released, as rule 5 requires.
- An acknowledgement with no `accepted_at` is checked like any other. So if the server's clock is set back to before the offer or a bulletin, it's refused until the clock catches up.
- A box includes its south and west edges, and crosses the date line if `west` is greater than `east`. Where areas overlap, the first neighbor in the rulebook has the storm.
- A season is a label that's given when a storm is opened, and it has one storm of each name, whatever the case. An unknown season or desk gets 404.
- An excuse covers what was there when it was logged. If a deadline with the same time arises later, it needs an excuse of its own. So does one that an excuse passed over as already excused, once the earlier excuse is revoked.
- A bulletin is judged as if an excused deadline had never been owed. If 11:00 is overdue and 12:00 is excused, one at 12:10 is late for 11:00.
- Calling off part of a special can leave a change whose own deadline has passed. That one is then overdue.
- A special bulletin that was logged while a change was called off doesn't count for it if the excuse is revoked.
- An excused deadline shows that it `was` missing even if its type had ended by then, so that revoking the excuse would release it.
- An excused deadline stays under the desk that it had when it was excused, even if it's missing again. A special that's owed again goes to its type's current desk.
- Everyone on the staff can see everything, and log everything but excuses and revocations, for any desk. A supervisor can add staff up to their own role, and disable only those below it. Accounts are never removed.
- The limits are 200 open storms, 50 bulletin types, 50 neighbors, 200 warning zones and 200 handovers for a storm, 100 corrections for a bulletin, and 64 KiB for a request. Winds go up to 300 knots, cycles up to a week, and coordinates have up to four decimal places.
