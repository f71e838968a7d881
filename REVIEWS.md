# Reviews

## 2027-01-07: an independent review

I read the spec, the code and the claims, and then tried the built server with odd numbers, names and
line endings, the costliest lines to parse, the largest registry, floods, a SIGTERM with 300 proposals
waiting, memory limits from 32 MB to 1 GB, and data files that were cut short, changed, removed,
replaced while in use or reached through a link. No proposal got a wrong verdict, no answer had a wrong
figure, and no kill or shutdown lost an acknowledged change.

### Bugs found, both since fixed

1. **Short requests are turned away as `busy`, by a server with plenty of memory.** Start with
   `STET_MEMORY=256M`, and register 2,000 feeders. Have 20 connected planners send a `LOAD` together and
   close their sending side, as `nc -N` does. All should get `OK`, since README.md keeps `busy` for a server
   with no room for the connection or no memory for the line. Eleven got `ERR busy`. With 1 GB, 64 of 100
   did, and so did 28 of 100 who asked `SHOW BLOCK`.
2. **A proposal takes ten times as long when the same feeders are in many blocks.** Register 20,000
   feeders under four profiles, and change their loads one line at a time. In 18 blocks a line takes
   5 ms, and in 500 it should take about the same, since there are no more loads to add up. It took
   53 ms, which comes to 18 minutes for all the feeders.

### Decided by the owner

The owner settled all of these on 2027-01-07, with the ticket "Let a block's target follow demand".
Each stays as the program behaved at this review.

- **A log that's damaged after a crash can come back without its latest changes.** I killed the server
  at revision 33 and cut its log in half. It started at revision 10, without 23 protected feeders, and
  only said so on standard error. It can't tell that from a write that a power failure tore. Damage in
  the middle of the log, or anywhere in a snapshot, stops it with exit code 4. There will be no second copy.
- **Every proposal copies and checks the whole map.** So changing 20,000 loads one line at a time still
  takes a minute under four profiles, and 12 minutes under 300, where one line with them all takes 0.1 s.
  Editing in place would cure that, but needs an undo for each edit, and new proofs.
- **One line can hold everyone up for 4 s,** if it makes and removes a block 25,000 times. No real plan
  does that, and whoever can send it can also erase the map, since there's no sign-in.
- **`BLOCK` and `LOAD` don't say what they replace,** as `MOVE` does. If two planners set one block's target,
  both get `OK` and the later one wins. The tolerances still hold.
- **A refusal over a protected or misplaced feeder names no profile,** though SPEC.md says that a refusal
  does. None would have broken, so it stays that way.
- **A name such as `HTTP/2` can't be shown or removed by a connection's first line,** which is dropped as a
  browser's request. A blank line before it gets round that. The check could be turned off, since a
  browser's first line or header gets `not_a_command` anyway, but both defenses stay.
- **A full registry needs 256 MB.** With 128 MB it runs, but can't save a snapshot, so its log keeps
  growing and SIGTERM isn't enough before an upgrade. It says so in its log. A line that there's no memory
  to parse gets `ERR busy` after 30 s, and changes nothing.
- **A crash between the save and the reply** keeps a change that was never acknowledged. No server can
  avoid that.
- **A failed sync, a crash, a start on a full disk and then a power failure** may undo what a question
  was told, according to the engine. I tried that at 160 moments in simulation, and couldn't make it happen.
