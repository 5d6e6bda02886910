# Notes

## Open questions for the owner
- **Are bulletins numbered per storm, or per storm and type?** The spec says "each storm's bulletin numbers", so a storm has one sequence, which all of its types share.
- **May a forecaster date a bulletin earlier than the moment they log it?** Here they may, or a bulletin that went out on time and was logged five minutes later would be recorded as late. That trusts them, so each bulletin also shows when it was logged, and by whom.
- **Who acknowledges a handover?** Neighboring centers have no accounts. One of our forecasters logs the acknowledgement, with the name of the person who gave it.
- **Does a routine bulletin stand in for a special one, or the reverse?** Here neither does. That may ask for two bulletins close together, but never for too few.
- **Where does the distance from land come from?** The forecaster logs it with each position. The service has no coastline.

## Rules that must always hold
1. A worsening storm never postpones a bulletin that's already due. Nor does a weakening one, a lifted warning or a new rulebook.
2. We go on owing a storm's bulletins until a final bulletin is issued or a handover is acknowledged.
3. Each storm's bulletins are numbered 1, 2, 3 and so on, with no gap and no repeat.
4. A correction never satisfies a deadline.
5. No deadline slips by unrecorded: once it has passed, it was met on time, or it's in the season's record as late or missing.
6. A worse storm never gets less frequent bulletins than a milder one.
7. Only a supervisor changes the rulebook.
