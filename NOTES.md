# Notes

## Open questions about the spec
- **How does a block or a profile get started?** An empty block is outside its tolerance, and a new
  profile has no megawatts yet, but the rules hold after *every* accepted change. So there's no
  set-up mode. A proposal is a list of edits, which is judged by the map that it ends with, and a
  block is created in the same proposal that fills it.
- **What if a crash comes after a change is saved, but before its reply is sent?** No server can
  rule that out. The change is then kept, whole, though its planner never saw it acknowledged.
- **What does a refusal name when no tolerance is at fault,** as when a protected feeder is moved?
  No profile would have broken, so it names the feeder, block or profile that's the cause.
- **Who may connect?** The spec has no sign-in, so anyone who can reach the port is a planner.
- REVIEWS.md lists the other gaps that are the owner's to decide.

## Rules that must always hold
1. Every block sheds its target, give or take its tolerance, under every profile.
2. A protected feeder is never in a block, and stays protected until a planner says otherwise.
3. No feeder is in two blocks.
4. A refused proposal changes nothing. If it's refused over a tolerance, it names a block and a
   profile that really would have broken, and any other refusal gives a true cause too.
5. A proposal that keeps the rules is accepted, whole, and changes only what it names.
6. An acknowledged change survives any crash or restart, and no proposal is ever half applied.
7. No answer or refusal shows a map that a crash or a power failure then undoes.

## Other rules that a planner would notice
- Both ends of a tolerance are inside it. A target or a tolerance can't be negative.
- If several blocks or profiles would break, the refusal names just one pair. If several edits
  can't be made, it gives one reason for the first.
- While there are no profiles, any block is within tolerance. The first profile has to fit them all.
- Protecting a feeder twice, or unprotecting one that isn't protected, is refused as `misplaced`.
- A proposal that's accepted but changes nothing still gets a revision.
- Profiles are listed in the order they were registered, and feeders and blocks by name, in ASCII order.
- Power may be written as `+5`, `.5` or `1.5e3`, if it's a whole number of kilowatts. It's never rounded.
- A line may end in LF or CR LF. A blank line gets no reply, and one with no ending is never run.
- Requests may be sent without waiting, and are answered in order. A refusal doesn't stop later ones.
- A connection is closed after an hour of silence, or if one line takes five minutes to arrive.
  It's also closed if its replies back up and it reads none of them for a minute.
- If there's no memory yet for a long line or a long answer, it waits for up to 30 s, and then gets
  `busy`. A planner who has closed their sending side gets that at once. Short ones never wait.
- A connection whose first line looks like an HTTP request is closed with no reply, so that a web page
  can't send edits. That includes `SHOW BLOCK HTTP/1.1`, though `HTTP/1.1` is a valid name.
