# Notes

## Open questions about the spec
- **Who gets time in which several timers run?** It's divided equally among the tickets. The other reading, that the newest timer takes it all, would let a restart move time from one client to another.
- **How soon is "immediately"?** Within 60 seconds. The new timer then starts where the last one stopped, so the pause counts as work.
- **What did a person "really work"?** Every second in which at least one of their timers ran.
- **Do rush and after-hours rates multiply?** No. The higher one applies.
- **What does a hard cap count?** Charged minutes, after rounding and rates.

## Rules that must always hold
1. Before rounding, the time assigned to clients equals the time that the person really worked.
2. Stopping and immediately restarting a timer never raises a charge.
3. Work beyond my hard cap is held until I consent, and nobody at the agency can consent for me.
4. Once my month is closed, its charges don't change.
5. My account manager is warned before estimates outrun my retainer.
6. No other client sees my contract, my work or my charges.
