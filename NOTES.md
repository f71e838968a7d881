# Notes

## Open questions about the spec
None. The owner has decided the earlier ones, and those in REVIEWS.md, as the program behaves. Their
answers are in README.md, or below under "Decided by the owner".

## Rules that must always hold
1. Under every profile, every block sheds the exact target in force there, give or take the exact
   tolerance, at the demand as it now stands. Demand counts every feeder, even a spare or protected one.
2. A protected feeder is never in a block, and stays protected until a planner says otherwise. So it
   can't be removed, or merged into another.
3. No feeder is in two blocks.
4. A refused proposal changes nothing. If it's refused over a tolerance, it names a block and a
   profile that really would have broken, and any other refusal gives a true cause too.
5. A proposal that keeps the rules is accepted, whole, and changes only what it names. Removing a block
   or a profile also removes its overrides.
6. An acknowledged change survives any crash or restart, and no proposal is ever half applied.
7. No answer or refusal shows a map that a crash or a power failure then undoes.
8. An override only ever applies to the block and the profile that it was given for, whatever else is
   added or removed, and after any restart. A name that's registered again starts with none.
9. The low and high that a planner is shown are the ones enforced. Low is rounded up to a kilowatt and
   high is rounded down, and nothing else is rounded.
10. Data that an earlier build saved at a clean stop opens with the same map and revision, in the
    memory that README.md asks for.
11. A merge neither loses any load nor counts it twice. Every profile's demand is the same after it, to
    the kilowatt.
12. A merge changes no third feeder, and no block's figures or overrides.
13. In the memory that README.md asks for, any registry within the quotas keeps serving, saves at
    SIGTERM, and is back within 10 s of a kill, whatever its loads, names and history.
14. A stop only exits with 0 if it has saved the state, so that another build opens it.
15. A line with no ending is never run.

## Other rules that a planner would notice
- Both ends of a tolerance are inside it. A target or a tolerance can't be negative.
- If several blocks or profiles would break, the refusal names just one pair. If several edits
  can't be made, it gives one reason for the first.
- While there are no profiles, any block is within tolerance. The first profile has to fit them all.
- Protecting a feeder twice, or unprotecting one that isn't protected, is refused as `misplaced`.
- A proposal that's accepted but changes nothing still gets a revision.
- Profiles are listed in the order they were registered, and feeders and blocks by name, in ASCII order.
- Power may be written as `+5`, `.5` or `1.5e3`, if it's a whole number of kilowatts. It's never rounded.
  So may the number in a share, as in `+5%`, `.5%` or `1e1%`.
- An override is kept even if it equals the block's ordinary figures, and then doesn't follow them.
- If an override names both an unknown block and an unknown profile, the refusal names the block.
- A feeder may be merged into a protected one, which stays protected.
- A `MERGE` that names one feeder twice is `bad_edit` even if that feeder isn't registered. Its other
  causes come in this order: `unknown` for the first feeder, and for the second, `misplaced`, `too_large`.
- Each merge's sums have to be within 1,000,000 MW, even if a later edit would bring them back.
- A line may end in LF or CR LF. A blank line gets no reply, even if it has no ending. A carriage
  return alone isn't an ending.
- Requests may be sent without waiting, and are answered in order. A refusal doesn't stop later ones.
- A connection is closed after an hour of silence, or if one line takes five minutes to arrive.
  It's also closed if its replies back up and it reads none of them for a minute.
- If there's no memory yet for a long line or a long answer, it waits for up to 30 s, and then gets
  `busy`. A planner who has closed their sending side gets that at once. Short ones never wait.
- If dozens of planners send lines of megabytes at once under a memory limit, some of them have their
  connections reset, with no `busy`.
- If a snapshot that proposals are waiting for can't be saved in 20 s, they go ahead without it, so a
  start after a kill may then take longer.
- A stop that can't save exits with 1 even if nothing has changed since the last one.
- A connection whose first line looks like an HTTP request is closed with no reply, so that a web page
  can't send edits. That includes `SHOW BLOCK HTTP/1.1`, though `HTTP/1.1` is a valid name.

### Decided by the owner
- A protected feeder can't be the first of a merge, even if the second is protected. The reply is
  `ERR misplaced feeder protected`. The other rules for `MERGE` above stand too.
- There's no set-up mode. A block is created in the same proposal that fills it.
- If a crash comes after a change is saved but before its reply is sent, the change is kept, whole.
- A refusal with no tolerance at fault, as when a protected feeder is moved, names its cause and
  needn't name a profile.
- There's no sign-in, so anyone who can reach the port is a planner.
- `BLOCK` and `LOAD` don't say what they replace, so of two planners the later wins.
- There's no second copy of the log. If a killed server's log loses its end, the server starts without
  those changes, and logs a warning.
- The costs and limits that README.md gives stand, and so does the engine's one exception to rule 7.
