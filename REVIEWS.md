# Reviews

## 2027-01-08, of commit 36da595

I found three bugs, all with bulletins that are dated earlier than they're logged.

**What I tried.** On a simulated clock, I sent the server 31 histories: bulletins logged late across changes of cycle, types that end and start again, reopened storms, overlapping excuses and revocations, dated acknowledgements, and a clock that's set back. On the built server, I tried strangers and each role, odd names, dates and numbers, the edges of a box, paging, 120 bulletins each sent twice by 16 callers at once, 200 storms of 50 types, 600 sudden changes to one storm, and a kill and restart. Those runs of the built server showed no bug, and no request that I timed took over 50 ms.

Each case below starts afresh, and times are UTC on one day. Unless it says otherwise, the storm is opened at 09:00 at 45 knots and 600 km, bulletins are routine advisories, and this is the rulebook:

```json
{"bulletin_types": [
  {"id": "advisory", "desk": "public", "every_minutes": 360,
   "faster": [{"when": {"min_wind_kt": 64}, "every_minutes": 60}],
   "special": {"within_minutes": 45, "wind_rise_kt": 30, "on_landfall": true}},
  {"id": "coastal", "desk": "marine", "every_minutes": 60, "starts_when": {"min_warning": "warning"}}],
 "neighbors": [{"id": "nadi", "area": [{"south": -25, "north": 0, "west": 160, "east": -120}]}]}
```

### Bugs, worst first

**1. An old bulletin that's logged after the storm weakens takes the upcoming deadline off the desk.**
- *Input:* The advisory has `early_minutes` 120, and the storm is opened at 70 knots, so it's hourly. The 10:00 bulletin goes out but isn't logged. The 11:00 one is logged at 11:00. At 11:05 the wind is 60 knots. At 11:10 the forgotten bulletin is logged, with `issued_at` 10:00.
- *Right answer:* It meets nothing, and 12:00 stays owed. NOTES.md says that a bulletin that's logged after the next one "takes the next number and meets nothing". README.md counts at most half a cycle of earliness, which was 30 minutes when it went out. The program does give this answer if it's logged at 11:04.
- *What it did:* The 10:00 bulletin met 12:00, on time, and the desk's next deadline became 18:00. So seven hours can pass after the 11:00 bulletin with nothing asked for. At 12:30 the record had 2 on time, and only 10:00 missing.
- *Also seen* with the default `early_minutes` and a faster cycle of 15 minutes. After a bulletin at 09:30 and 60 knots at 09:32, one dated 09:15 and logged at 09:35 met 09:45.

**2. An on-time bulletin that's logged after the storm worsens meets nothing, and the desk is charged with a missing one.**
- *Input:* The faster cycle is 15 minutes. The 12:00 bulletin goes out at 11:35, within the default 30 minutes. At 11:40 the wind is 70 knots. At 11:42 the bulletin is logged, with `issued_at` 11:35. Another is issued at 12:00.
- *Right answer:* 2 on time and none missing, which is what the program gives if the first is logged at 11:35. README.md says, "If the allowance shrinks between a bulletin's issue and its logging, it keeps the one that it had."
- *What it did:* The first bulletin's `met` was empty. At 12:05 the record had 1 on time, and 11:45 missing.
- *Also seen* with the hourly cycle and `early_minutes` 60. After 70 knots at 11:20, a bulletin dated 11:15 and logged at 11:25 met nothing. Logged at once, it's on time. There 12:00 is owed afterward either way.
- The test "a former allowance reaches no new deadline, and at most half of the new cycle" expects such a bulletin to meet nothing, but neither README.md nor NOTES.md says so.

**3. Once a type has ended and started again, its final can be dated before that type's own bulletins.**
- *Input:* A warning is set at 10:00, and a coastal bulletin is issued at 11:00. The warning is lifted at 11:05, and a coastal final for the series is issued at 11:10. The warning is set again at 12:00, and lifted at 15:05, with no coastal bulletin between. At 15:05 a coastal final for the series is logged, with `issued_at` 09:30.
- *Right answer:* 409 `not_last`, which the same request gets at 11:06. NOTES.md says that a final can't be dated "before a bulletin of a type that it ends".
- *What it did:* 201. The type's last bulletin is dated before its first, and before it was ever owed. The missing 13:00, 14:00 and 15:00 became released.

### For the owner to decide

These follow README.md and NOTES.md, so they aren't counted as bugs. I saw each one, and each could hurt a user.

A bulletin that may be needed isn't asked for:
- **Reopening doesn't undo a mistaken final.** A warning is set at 10:05, and landfall is logged at 10:10. At 10:20 a coastal bulletin is wrongly logged as final for the storm, which is reopened at 10:21. The warning, the special of 10:55 and the coastal 11:00 are gone, and the record has no trace of them.
- **Revoking an excuse may not bring back a change that still has time.** A surge's special is due at 10:00, and a landfall's at 10:40. Both are excused at 10:10, and that's revoked at 10:12. 10:00 is missing, but nothing is owed for the landfall.
- **A position that's logged out of order calls for nothing.** After a position at sea at 10:00, a landfall at 80 knots observed at 09:30 gets 201 and no special. If the server's clock is set back to before the latest position, the same happens to a new, undated one, and the cycle doesn't change either.

The record blames a desk that did its job:
- **A bulletin can't be logged once the storm is handed over.** At 12:20 an acknowledgement is logged, accepted at 12:10. The bulletin that went out at 12:00 then gets 409 `storm_closed`, and 12:00 is missing. One that's logged after the next bulletin stays missing too.
- **A special may go out and not count.** That happens if it's logged before its position, or while its change is called off by an excuse that's then revoked. Either way the special ends up missing.
- **A revoked excuse can leave a deadline missing when the storm was the neighbor's** (the open question in NOTES.md). 12:00 is excused at 12:10, an acceptance of 11:00 is logged at 12:20, and the excuse is revoked at 12:30. 12:00 is missing, though README.md says that we owe nothing from the acceptance on.
- **Excusing part of a special, and revoking that, makes one lapse into two.** Its changes are due at 10:00 and 10:05. At 10:10 just 10:00 is excused. Once that's revoked, both are missing.

The record is kinder than it may deserve to be:
- **Any forecaster can clear an overdue deadline by dating a bulletin.** One that's logged at 14:00 and dated 12:00 turns missing into on time. Only the storm's list of bulletins shows when it was logged.
- **An overdue special hides later lapses.** With no special for a surge at 09:15 or a landfall at 11:00, the record at 11:59 has only 10:00 missing, and not 11:45.
