# Reviews

## 2027-01-08, of commit 36da595

I found three bugs, all with bulletins that are dated earlier than they're logged.

**What I tried.** On a simulated clock, I sent the server 31 histories: bulletins logged late across changes of cycle, types that end and start again, reopened storms, overlapping excuses and revocations, dated acknowledgements, and a clock that's set back. On the built server, I tried strangers and each role, odd names, dates and numbers, the edges of a box, paging, 120 bulletins each sent twice by 16 callers at once, 200 storms of 50 types, 600 sudden changes to one storm, and a kill and restart. Those runs of the built server showed no bug, and no request that I timed took over 50 ms.

Each case below starts afresh, and times are UTC on one day. Unless it says otherwise, the storm is opened at 09:00 at 45 knots and 600 km, bulletins are routine advisories, and this is the rulebook:

```json
{"bulletin_types": [
  {"id": "advisory", "desk": "public", "every_minutes": 360,
   "faster": [{"when": {"min_wind_kt": 64}, "every_minutes": 60}],
   "special": {"within_minutes": 45, "wind_rise_kt": 30, "on_landfall": true}},
  {"id": "coastal", "desk": "marine", "every_minutes": 60, "starts_when": {"min_warning": "warning"}}],
 "neighbors": [{"id": "nadi", "area": [{"south": -25, "north": 0, "west": 160, "east": -120}]}]}
```

### Bugs, worst first

**1. An old bulletin that's logged after the storm weakens takes the upcoming deadline off the desk.**
- *Input:* The advisory has `early_minutes` 120, and the storm is opened at 70 knots, so it's hourly. The 10:00 bulletin goes out but isn't logged. The 11:00 one is logged at 11:00. At 11:05 the wind is 60 knots. At 11:10 the forgotten bulletin is logged, with `issued_at` 10:00.
- *Right answer:* It meets nothing, and 12:00 stays owed. NOTES.md says that a bulletin that's logged after the next one "takes the next number and meets nothing". README.md counts at most half a cycle of earliness, which was 30 minutes when it went out. The program does give this answer if it's logged at 11:04.
- *What it did:* The 10:00 bulletin met 12:00, on time, and the desk's next deadline became 18:00. So seven hours can pass after the 11:00 bulletin with nothing asked for. At 12:30 the record had 2 on time, and only 10:00 missing.
- *Also seen* with the default `early_minutes` and a faster cycle of 15 minutes. After a bulletin at 09:30 and 60 knots at 09:32, one dated 09:15 and logged at 09:35 met 09:45.

**2. An on-time bulletin that's logged after the storm worsens meets nothing, and the desk is charged with a missing one.**
- *Input:* The faster cycle is 15 minutes. The 12:00 bulletin goes out at 11:35, within the default 30 minutes. At 11:40 the wind is 70 knots. At 11:42 the bulletin is logged, with `issued_at` 11:35. Another is issued at 12:00.
- *Right answer:* 2 on time and none missing, which is what the program gives if the first is logged at 11:35. README.md says, "If the allowance shrinks between a bulletin's issue and its logging, it keeps the one that it had."
- *What it did:* The first bulletin's `met` was empty. At 12:05 the record had 1 on time, and 11:45 missing.
- *Also seen* with the hourly cycle and `early_minutes` 60. After 70 knots at 11:20, a bulletin dated 11:15 and logged at 11:25 met nothing. Logged at once, it's on time. There 12:00 is owed afterward either way.
- The test "a former allowance reaches no new deadline, and at most half of the new cycle" expects such a bulletin to meet nothing, but neither README.md nor NOTES.md says so.

**3. Once a type has ended and started again, its final can be dated before that type's own bulletins.**
- *Input:* A warning is set at 10:00, and a coastal bulletin is issued at 11:00. The warning is lifted at 11:05, and a coastal final for the series is issued at 11:10. The warning is set again at 12:00, and lifted at 15:05, with no coastal bulletin between. At 15:05 a coastal final for the series is logged, with `issued_at` 09:30.
- *Right answer:* 409 `not_last`, which the same request gets at 11:06. NOTES.md says that a final can't be dated "before a bulletin of a type that it ends".
- *What it did:* 201. The type's last bulletin is dated before its first, and before it was ever owed. The missing 13:00, 14:00 and 15:00 became released.

### For the owner to decide

These follow README.md and NOTES.md, so they aren't counted as bugs. I saw each one, and each could hurt a user.

A bulletin that may be needed isn't asked for:
- **Reopening doesn't undo a mistaken final.** A warning is set at 10:05, and landfall is logged at 10:10. At 10:20 a coastal bulletin is wrongly logged as final for the storm, which is reopened at 10:21. The warning, the special of 10:55 and the coastal 11:00 are gone, and the record has no trace of them.
- **Revoking an excuse may not bring back a change that still has time.** A surge's special is due at 10:00, and a landfall's at 10:40. Both are excused at 10:10, and that's revoked at 10:12. 10:00 is missing, but nothing is owed for the landfall.
- **A position that's logged out of order calls for nothing.** After a position at sea at 10:00, a landfall at 80 knots observed at 09:30 gets 201 and no special. If the server's clock is set back to before the latest position, the same happens to a new, undated one, and the cycle doesn't change either.

The record blames a desk that did its job:
- **A bulletin can't be logged once the storm is handed over.** At 12:20 an acknowledgement is logged, accepted at 12:10. The bulletin that went out at 12:00 then gets 409 `storm_closed`, and 12:00 is missing. One that's logged after the next bulletin stays missing too.
- **A special may go out and not count.** That happens if it's logged before its position, or while its change is called off by an excuse that's then revoked. Either way the special ends up missing.
- **A revoked excuse can leave a deadline missing when the storm was the neighbor's** (the open question in NOTES.md). 12:00 is excused at 12:10, an acceptance of 11:00 is logged at 12:20, and the excuse is revoked at 12:30. 12:00 is missing, though README.md says that we owe nothing from the acceptance on.
- **Excusing part of a special, and revoking that, makes one lapse into two.** Its changes are due at 10:00 and 10:05. At 10:10 just 10:00 is excused. Once that's revoked, both are missing.

The record is kinder than it may deserve to be:
- **Any forecaster can clear an overdue deadline by dating a bulletin.** One that's logged at 14:00 and dated 12:00 turns missing into on time. Only the storm's list of bulletins shows when it was logged.
- **An overdue special hides later lapses.** With no special for a surge at 09:15 or a landfall at 11:00, the record at 11:59 has only 10:00 missing, and not 11:45.

## 2027-01-08, a second review, of commit 88cc127

I found two more bugs, both in which winds call for a special. They're numbered on from those above. The code hasn't changed since that review, so bugs 1 to 3 are still open.

**What I tried.** On a simulated clock, I sent the server 49 histories: surges around reopenings and types that start later, mistyped winds, and types, neighbors and offsets that change under an open storm. On the built server, I tried passwords and sessions, 131 staff, retry keys shared by people and storms, the years 0 and 10000, a storm with 199 zones and 199 handovers, and a season of 50,000 bulletins, whose record took 13 ms. I also tried damaged and missing data files, a data folder that's linked or replaced, and a second server on the same folder. Last, I saved data with four older builds (6972762, a46da15, 552020c and 5939582), and today's build showed every value that they had shown. Only the histories showed a bug.

Each case starts afresh, and times are UTC on one day. Unless it says otherwise, the storm is opened at 09:00 at 45 knots and 600 km, everything is logged as it happens, and this is the rulebook:

```json
{"bulletin_types": [
  {"id": "advisory", "desk": "public", "every_minutes": 360,
   "special": {"within_minutes": 45, "wind_rise_kt": 30, "wind_fall_kt": 30, "on_landfall": true, "on_area_change": true}},
  {"id": "coastal", "desk": "marine", "every_minutes": 360, "starts_when": {"min_warning": "warning"},
   "special": {"within_minutes": 45, "wind_rise_kt": 30, "wind_fall_kt": 30, "on_landfall": true, "on_area_change": true}}],
 "neighbors": [{"id": "nadi", "area": [{"south": -25, "north": 0, "west": 160, "east": -120}]}]}
```

### Bugs, worst first

**4. A type that starts later owes a special for a surge from hours before it started, even a typo that was put right and excused.**
- *Input:* At 09:30 a wind of 145 knots is typed for 45, and at 09:31 it's put right. At 09:40 the advisory's specials from 10:15 to 10:16 are excused. A warning is set at 13:00, which starts the coastal type. At 14:00 the wind is still 45 knots.
- *Right answer:* No special. NOTES.md says that a storm owes specials "only of the types that it owes, including one that the same change starts", and the wind hasn't changed since the coastal type started. The program does give this answer if the warning is set at 09:10, and both types are excused at 09:40. In the case above, a coastal excuse at 09:40 gets 409 `nothing_to_excuse`.
- *What it did:* It asked for a coastal special by 14:45, for `rapid_weakening`. At 15:00 the record had it as missing.
- *Also seen* with no typo. After 80 knots at 09:30 and the same warning, a fall to 76 knots at 14:00 called for a coastal special for `rapid_strengthening`. So it did for a type that starts within 300 km of land. After 110 knots at 09:30 and 78 at 11:00, an unchanged 78 at 14:00 was both `rapid_strengthening` and `rapid_weakening`.

**5. A change of wind while a storm was closed is charged to the first position after the reopening, and can then hide a real surge.**
- *Input:* The storm is opened at 100 knots, offered at 09:10 and handed over at 09:20. At 13:00 it's reopened at 60 knots. The wind is 65 knots at 14:00, and 90 at 15:00.
- *Right answer:* No special at 14:00, and one by 15:45 for the rise from 60 to 90. That's what the program gives if the storm had left at 60 knots. NOTES.md says, "Opening a storm calls for none." If that isn't meant to cover reopening, the fall's special is due at 13:45, since README.md runs its deadline "from when the change is logged". The rise is owed either way.
- *What it did:* The reopening called for nothing. The rise of 5 knots at 14:00 called for a special by 14:45, for `rapid_weakening`. Whether that was issued or excused, nothing was asked for at 15:00, after 30 knots in two hours.
- *Also seen* after a final. A storm that ended at 25 knots was reopened at 60, and its fall to 56 called for a special for `rapid_strengthening`.

### For the owner to decide

These follow the documents, or are mostly the store's own way, so they aren't counted as bugs. I saw each one, and each could hurt a user.

A bulletin that may be needed isn't asked for:
- **A typo restarts the measuring of a surge, even once it's excused.** The wind is 70 knots at 09:30. At 10:00, 170 is typed for 70, and is then put right and excused. 95 knots at 11:00 calls for nothing, though that's 50 knots in two hours. Without the typo it calls for a special. A special for a small fall does the same: with `wind_fall_kt` 10, winds of 45, 70, 60 and 85 never count as a rise.
- **A bulletin from before a change can meet the deadline that the change brought.** A warning is set at 11:55. A coastal bulletin that's then logged, dated 11:31, meets 12:00, so no coastal bulletin has to tell of the warning until 18:00. Logged at 11:31, it gets 409 `not_owed`. Likewise, if the storm goes hourly at 09:45, an advisory that's then dated 09:30 meets the new 10:00.
- **A type that's removed from the rulebook gets no specials,** though it's still owed. A landfall at 90 knots called for none.

The record blames a desk that may have done its job:
- **A deadline that was met is owed again if its type ends and starts before then.** A bulletin at 11:35 meets 12:00. The storm is closed by mistake at 11:40, and reopened at 11:41. At 12:05 the record counts 12:00 as both on time and missing. NOTES.md speaks of a time being in the record twice only for a new cycle.
- **A weakening storm can bring its deadline forward, with a minute's notice.** With a cycle of 240 minutes from 64 knots, the desk shows 20:00. At 17:59 the wind falls to 60 knots, and 18:00 is owed.

Trouble with the data folder:
- **`/healthz` answers 200 while nothing can be saved.** I replaced the folder with a copy while the server ran. From a second later, each bulletin got 503, and `/healthz` still answered 200 over a minute on.
- **A bulletin's number can be given out again.** One that was logged in that first second got 201 and number 2, but was saved only in the old folder. After a restart, the next was number 2 as well. And when I killed the server and cut its journal in half, it started with 14 of 50 bulletins, logged only that it had removed 40 bytes, and gave out number 15. After a clean stop, it refuses to start on a journal that's cut.
