# Notes

## Rules that must always hold
1. Under every profile, every block sheds the exact target in force there, give or take the exact
   tolerance, at the demand as it now stands. Demand counts every feeder, even a spare or protected one.
2. The low and high that a planner is shown are the ones enforced. Low is rounded up to a kilowatt and
   high is rounded down, and nothing else is rounded.
3. No feeder is in two blocks. A protected feeder is in none, and stays protected until a planner says
   otherwise, so it can't be removed or merged into another.
4. A proposal that keeps the rules is accepted, whole, and changes only what it names. So a merge changes
   no third feeder, figures or overrides, and an override only ever applies to the block and the profile
   that it was given for. It goes when either is removed, and a name that's registered again has none.
5. A merge neither loses any load nor counts it twice. Every profile's demand is the same after it, to
   the kilowatt.
6. A refused proposal changes nothing, and the refusal gives a true cause. It names a block and a profile
   that really would have broken if a tolerance is at fault, and needn't otherwise.
7. Every acknowledged change survives any crash, restart or upgrade, and no proposal is ever half applied.
   A stop only exits with 0 if it has saved the state, and every later build opens what a clean stop
   left, with the same map and revision, in the memory that README.md asks for.
8. No answer or refusal shows a map that a crash or a power failure then undoes, apart from the one
   exception that README.md gives.
9. In the memory that README.md asks for, any registry within the quotas keeps serving, saves at
   SIGTERM, and is back within 10 s of a kill, whatever its loads, names and history.
10. A line with no ending is never run.

## Other rules that a planner would notice

### Names and numbers
- A feeder, a block and a profile may share a name, even a word that replies use, such as `spare`.
- Profiles are listed in the order they were registered, and feeders and blocks by name, in ASCII order.
- Power may be written as `+5`, `.5` or `1.5e3`, if it's a whole number of kilowatts. So may the number in
  a share, as in `+5%`, `.5%` or `1e1%`. Minus zero is zero, and is shown as `0`.
- Both ends of a tolerance are inside it. A target or a tolerance can't be negative.

### Proposals
- A proposal that's accepted but changes nothing still gets a revision.
- If a crash comes after a proposal is saved but before its reply is sent, it's kept, whole.
- `BLOCK` and `LOAD` don't say what they replace, so of two planners the later wins.
- While there are no profiles, any block is within tolerance. The first profile has to fit them all.
- An override is kept even if it equals the block's ordinary figures, and then doesn't follow them.
- A feeder may be merged into a protected one, which stays protected.
- Each merge's sums have to be within 1,000,000 MW, even if a later edit would bring them back.

### Which refusal is given
- If several blocks or profiles would break, the refusal names just one pair. If several edits
  can't be made, it gives one reason for the first.
- Protecting a feeder twice, or unprotecting one that isn't protected, is refused as `misplaced`.
- If an override names both an unknown block and an unknown profile, the refusal names the block.
- A `MERGE` that names one feeder twice is `bad_edit` even if that feeder isn't registered. Its other
  causes come in this order: `unknown` for the first feeder, and for the second, `misplaced` if the first
  is protected, and `too_large`.

### Connections
- A line may end in LF or CR LF. A blank line gets no reply, even if it has no ending. A carriage
  return alone isn't an ending.
- Requests may be sent without waiting, and are answered in order. A refusal doesn't stop later ones.
- A connection is closed after an hour of silence, or if one line takes five minutes to arrive.
  It's also closed if its replies back up and it reads none of them for a minute.
- If there's no memory yet for a long line or a long answer, it waits for up to 30 s, and then gets
  `busy`. A planner who has closed their sending side gets that at once. Short ones never wait.
- If dozens of planners send lines of megabytes at once under a memory limit, some of them have their
  connections reset, with no `busy`.

### Saving
- If a snapshot that proposals are waiting for can't be saved in 20 s, they go ahead without it, so a
  start after a kill may then take longer.
- A stop that can't save exits with 1 even if nothing has changed since the last one.
