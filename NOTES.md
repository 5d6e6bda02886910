# Notes

## Rules that must always hold
Comments in src/ cite these by number.

1. A worsening storm never postpones a bulletin that's already due. Nor does a weakening one, a lifted warning or a new rulebook.
2. We go on owing a storm's bulletins until a final bulletin is issued or a handover is acknowledged. An acknowledgement counts from when the neighbor accepted, and never lets us off a deadline that was due before that.
3. Each storm's bulletins, of all types together, are numbered 1, 2, 3 and so on, with no gap and no repeat.
4. A correction never satisfies a deadline.
5. No deadline slips by unrecorded: once it has passed, it was met on time, or it's in the season's record as just one of late, missing, released and excused. One that fell due when we no longer owed its type is never missing.
6. A worse storm never gets less frequent bulletins than a milder one.
7. Only a supervisor or an admin changes the rulebook, excuses or revokes. Who excused or revoked, when and why is never lost.
8. No bulletin is credited with a sudden change that happened after it went out.
9. An excuse may take a deadline off the desk. But it never moves or removes a routine deadline that hasn't passed, never ends a type that a storm owes, and never calls off a change outside its range.
10. A handover is never accepted before it was offered, and when its answer was really logged is never lost.
11. Logging a bulletin late never gives it more allowance than it had when it went out.
12. A position never calls for a special for a surge that was complete before its type started or its storm reopened.

## Other rules that a user would notice

### Times
- Times are rounded down to the minute, so 06:00:59 is on time for 06:00. None may be in the future, except in an excuse's range.
- A bulletin can't be dated before its storm was opened or reopened, and a storm's final can't be dated before any of its bulletins.
- A time that's left out is checked like any other. So if the server's clock is set back, a final or an acknowledgement may be refused until the clock catches up.

### Bulletins and deadlines
- A bulletin of a type that the storm doesn't owe is refused.
- A storm's first deadline, and the first of a new cycle, is the cycle's next time after the current minute. A cycle that doesn't divide a day counts from the start of 1970.
- A new cycle can put a time in the record twice. If the 12:00 bulletin goes out at 09:00 and the storm then goes hourly, 10:00, 11:00 and 12:00 are all owed, even if it goes straight back to the slow cycle.
- A bulletin that's logged late never clears a deadline that's already saved as missing. If the 12:00 bulletin is logged after the 18:00 one, it takes the next number and meets nothing.
- A bulletin that's dated before its type ended, and is logged once the type has started again, has the smaller of the allowance that it had and the one that the type started again with.
- A bulletin that's nearer to an overdue deadline than to one that a change of cycle has since brought is late for the overdue one.
- A final bulletin meets both the routine and the special deadline of its type. `also_special` does nothing on a final or a special, but is shown as it was sent.
- If a type moves to another desk, what's overdue moves with it, and so does a special that's owed again after a revocation. An excused deadline stays under the desk that it had when it was excused, even if it's missing again.

### Positions and specials
- A position changes the timetable from when it's logged, and not from when it was observed. One that's older than the storm's current position only fills in the track.
- A position can't be withdrawn, and one that's logged again for the same time counts too. So logging 8 knots for 80 and then putting it right counts as a surge.
- The service has no coastline, so landfall is the forecaster's `land_km` reaching 0. A new warning is one for a new zone, or a watch raised to a warning.
- One surge calls for one special, even if the type ends and starts again. But a type that's removed from the rulebook and put back counts as new to it.
- A new rule, or a position that fills in the track, may make a surge out of older winds. The next position can then call for a special, as far as rule 12 allows.
- A storm owes at most one special of each type, and only of the types that it owes, including one that the same change starts. A further change adds its reason, and the earlier deadline stands until a bulletin meets it or an excuse calls it off. Opening a storm calls for none.

### Storms and handovers
- A season is a label that's given when a storm is opened, and it has one storm of each name, whatever the case. An unknown season or desk gets 404.
- Closing a storm drops the deadlines that haven't passed, clears its warnings and cancels any handover that's waiting. Only corrections, excuses, revocations and a new name are then accepted, until it's reopened. A bulletin is refused even if it went out before the storm closed.
- A handover can be offered to any neighbor, wherever the storm is, but only one can be waiting. Neighbors have no accounts, so one of our forecasters logs the acknowledgement.
- A storm that's taken over from a neighbor starts at our number 1.
- A box includes its south and west edges, and crosses the date line if `west` is greater than `east`. Where areas overlap, the first neighbor in the rulebook has the storm.

### Excuses
- A bulletin is judged as if an excused deadline had never been owed. If 11:00 is overdue and 12:00 is excused, one at 12:10 is late for 11:00. Likewise, a special that was logged while a change was called off doesn't count for it if the excuse is revoked.
- Calling off part of a special can leave a change whose own deadline has passed. That one is then overdue.
- A deadline that an excuse passed over as already excused needs a new excuse if the earlier one is revoked.
- An excused deadline shows that it `was` missing even if its type had ended by then, so that revoking the excuse would release it.

### Staff and limits
- Everyone on the staff can see everything, and log everything but excuses and revocations, for any desk. A supervisor can add staff up to their own role, and disable only those below it. Accounts are never removed.
- The limits are 200 open storms, 50 bulletin types, 50 neighbors, 200 warning zones and 200 handovers for a storm, 100 corrections for a bulletin, and 64 KiB for a request. Winds go up to 300 knots, cycles up to a week, and coordinates have up to four decimal places.

### Data from builds that kept less
- A sudden change that was saved without its position's time counts as observed when the storm's current position was.
- A change of cycle or allowance that such a build saved may not count for a bulletin that's dated before it.
- A series that was saved without its first position counts, for rule 12, as started by its next one.
