# Reviews

## 2027-01-07: an independent review

I read the spec, the code and the claims, and then tried the built server with odd numbers, names and
line endings, the costliest lines to parse, the largest registry, floods, a SIGTERM with 300 proposals
waiting, memory limits from 32 MB to 1 GB, and data files that were cut short, changed, removed,
replaced while in use or reached through a link. No proposal got a wrong verdict, no answer had a wrong
figure, and no kill or shutdown lost an acknowledged change.

### Bugs found, both since fixed

1. **Short requests are turned away as `busy`, by a server with plenty of memory.** Start with
   `STET_MEMORY=256M`, and register 2,000 feeders. Have 20 connected planners send a `LOAD` together and
   close their sending side, as `nc -N` does. All should get `OK`, since README.md keeps `busy` for a server
   with no room for the connection or no memory for the line. Eleven got `ERR busy`. With 1 GB, 64 of 100
   did, and so did 28 of 100 who asked `SHOW BLOCK`.
2. **A proposal takes ten times as long when the same feeders are in many blocks.** Register 20,000
   feeders under four profiles, and change their loads one line at a time. In 18 blocks a line takes
   5 ms, and in 500 it should take about the same, since there are no more loads to add up. It took
   53 ms, which comes to 18 minutes for all the feeders.

### Decided by the owner

The owner settled all of these on 2027-01-07, with the ticket "Let a block's target follow demand".
Each stays as the program behaved at this review.

- **A log that's damaged after a crash can come back without its latest changes.** I killed the server
  at revision 33 and cut its log in half. It started at revision 10, without 23 protected feeders, and
  only said so on standard error. It can't tell that from a write that a power failure tore. Damage in
  the middle of the log, or anywhere in a snapshot, stops it with exit code 4. There will be no second copy.
- **Every proposal copies and checks the whole map.** So changing 20,000 loads one line at a time still
  takes a minute under four profiles, and 12 minutes under 300, where one line with them all takes 0.1 s.
  Editing in place would cure that, but needs an undo for each edit, and new proofs.
- **One line can hold everyone up for 4 s,** if it makes and removes a block 25,000 times. No real plan
  does that, and whoever can send it can also erase the map, since there's no sign-in.
- **`BLOCK` and `LOAD` don't say what they replace,** as `MOVE` does. If two planners set one block's target,
  both get `OK` and the later one wins. The tolerances still hold.
- **A refusal over a protected or misplaced feeder names no profile,** though SPEC.md says that a refusal
  does. None would have broken, so it stays that way.
- **A name such as `HTTP/2` can't be shown or removed by a connection's first line,** which is dropped as a
  browser's request. A blank line before it gets round that. The check could be turned off, since a
  browser's first line or header gets `not_a_command` anyway, but both defenses stay.
- **A full registry needs 256 MB.** With 128 MB it runs, but can't save a snapshot, so its log keeps
  growing and SIGTERM isn't enough before an upgrade. It says so in its log. A line that there's no memory
  to parse gets `ERR busy` after 30 s, and changes nothing.
- **A crash between the save and the reply** keeps a change that was never acknowledged. No server can
  avoid that.
- **A failed sync, a crash, a start on a full disk and then a power failure** may undo what a question
  was told, according to the engine. I tried that at 160 moments in simulation, and couldn't make it happen.

## 2027-01-07: a second review, after shares, overrides and MERGE

I compared the built server with an exact model of my own, over 60,000 random proposals with 3,000
accepted merges and 600 kills and restarts, and every verdict and answer agreed. I also tried odd numbers,
shares and whitespace, 20 planners merging while the server was killed or stopped, data from the two
earlier builds, a file that couldn't grow, a snapshot cut or changed at each byte, snapshots that break
a rule, and the largest registry in the memory that README.md asks for. Only that last one found bugs.
No acknowledged change was lost, even then.

### Bugs found, both since fixed

Both are also in the build from before MERGE. Both start from this registry: send `PROFILE p0` to
`PROFILE p299` in one line, and then register feeders `f0` to `f19999`, 100 to a line.

1. **With a full registry, the server crashes every few seconds in the memory that README.md asks for.**
   - Input: start with `STET_MEMORY=256M`. Give feeder `i` a load of
     `((i * 7919 + j * 104729) % 45001 - 5000) / 1000` under profile `j`, which is from -5 to 40 MW. Then
     have one planner send `LOAD f0 p0 1` over and over, waiting for each reply.
   - Right answer: `OK` each time, since README.md says that 256 MB is enough if the quotas fill. Even with
     less, it only warns of a failed save at SIGTERM, or of `unavailable` or `busy`.
   - What happened: after 3 s, and about 70 to 130 proposals, the server logged `task stopped: Memory` and
     exited with 101, leaving the planner with no reply. It did that again after each restart, and at
     SIGTERM too.
   - It depends on the loads. Random ones in that range crash it too, but I saw no crash with every load
     at 2.5, as in test/run.py. With the random loads, 64-letter names for feeders and profiles, and an
     override for each of 500 blocks under every profile, it crashes the same way in the 384 MB that
     README.md gives for that.
2. **In that memory, SIGTERM can fail to save the state, and the next build then won't start.**
   - Input: start with `STET_MEMORY=256M`, and make every load 2.5. Stop the server with SIGTERM and start
     it again. Send `PROTECT nobody`, which is refused, and stop it with SIGTERM.
   - Right answer: the state is saved, so that a new build opens it. README.md says to stop with SIGTERM
     before an upgrade, and that saving may only fail with less than 256 MB.
   - What happened: it logged `couldn't save a last snapshot`, and exited with 0. When the build from before
     MERGE was stopped that way, today's refused the data with exit code 2. Starting and stopping the old
     build again didn't help, until it was given 384 MB.
   - I saw the same with 15,000 feeders, after 20 s of accepted `LOAD`s with other loads, and in 384 MB
     with every override.

I saw neither bug in 384 MB with no overrides, in 512 MB with every override, or with no limit.

### Decided by the owner

Each stays as the program behaved at this review, and README.md now says so.

- **The longest line depends on memory, and README.md doesn't say so.** It allows 4 MiB, and advises long
  lines for a bulk update. In 256 MB, a line of 4 MiB gets `ERR busy` after 30 s even from an empty server,
  and a full registry takes lines of only about 2 MB.
- **While such a line waits, other planners can get `busy` with memory to spare,** if they've closed their
  sending side, as `nc -N` does. That happened to a line of 5,000 bytes on an empty server, and to
  `LIST FEEDERS` on a full one. With the sending side open, both were answered at once.
- **A repeated merge can add a load twice, if its proposal registers the name again.** Sent twice,
  `MERGE b a; FEEDER b w=4` is accepted twice, and `a` gains 4 MW more the second time. That follows the
  ticket, but a planner who resends after a lost reply isn't warned. A plain `MERGE` gets `unknown`.
- **Merging a protected feeder** is still open, in NOTES.md. It's refused as that says, which I think is
  the safe choice. `UNPROTECT h; MERGE h a` does put its load in `a`'s block.

## 2027-01-07: a third review, where the second didn't look

The code is as it was at the second review, so that review's two bugs are still open. I didn't repeat its
comparison with a model. On the built server, I tried:
- 390 runs with a disk error, a full disk or a kill aimed at one disk call after another, from a start
  after a crash to SIGTERM, and lost or emptied data files with `DATA_THERE=1`
- loads around each power of two, under 1 to 300 profiles, through a log and a snapshot
- upgrading a full registry from both earlier builds, and going back to them with a small one
- whether `busy` and `unavailable` really change nothing, with 400 planners at a full server, and with
  3,000 waiting at SIGTERM
- 300 planners sending bulk lines together, 200 who stall, 40,000 proposals that add and remove names,
  blank lines against the five-minute limit, other signals, and odd options
- a full registry that's used for longer, or whose profiles are added after its feeders

Only that last one found bugs. No acknowledged change was lost, and no change was made after an error
that says it wasn't.

### Bugs found, both since fixed

Both are close to the second review's bug 2, but the first does a different harm, and the second happens
in the memory where that review saw none. In both, the feeders are `f0` to `f19999`, registered 100 to
a line after a line of profiles, and every load starts at 2.5.

1. **In the memory that README.md asks for, a full registry takes minutes to come back after a crash.**
   - Input: start with `STET_MEMORY=256M`, and register the feeders under `p0` to `p299`. Stop the server
     with SIGTERM and start it again. Send `LOAD f0 p0 1` to `LOAD f19999 p0 1`, one at a time, which
     all get `OK`. Kill the server and start it again.
   - Right answer: it's back in seconds, since README.md says that 256 MB is enough, and a control room
     needs the map during a shortfall. With 384 MB, the same steps had it back in 1.6 s.
   - What happened: it took 264 s to start listening, though the map was then at the right revision.
     While it ran, it had logged `the state is too large to be saved whole` 155 times. The wait grows
     with the number of proposals, and SIGTERM doesn't avoid it: another full registry took 34 s to
     start after 3,000 `LOAD`s and a SIGTERM.
2. **After a profile is added, SIGTERM fails to save even in 384 MB, and the next build won't start.**
   - Input: start with `STET_MEMORY=384M`, and register the feeders under `p0` to `p298`. Send
     `PROFILE p299 f0=2.5 … f19999=2.5`, which gets `OK`, and stop the server with SIGTERM. There are
     no blocks or overrides.
   - Right answer: the state is saved, so that a new build opens it. README.md asks for only 256 MB.
   - What happened: it logged `couldn't save a last snapshot`, and exited with 0. When the build from
     before MERGE was stopped that way, today's refused the data with exit code 2, and the same happened
     the other way round. Starting and stopping the first build again didn't help, until it had accepted
     a `LOAD` before the stop.
   - I saw the same with 13,000 feeders in 256 MB. I also saw it in 512 MB, with varied loads, 64-letter
     names for feeders and profiles, and an override for each of 500 blocks under the first 299 profiles.
     That registry was saved in 640 MB, and the one with no overrides in 512 MB.

### Decided by the owner

A last line with no ending now gets `ERR no_line_ending`. The others stay, and README.md now says so.

- **A last line with no ending is dropped without a word,** as NOTES.md says. I sent
  `FEEDER one`, a line feed and `PROTECT one`, and closed the sending side, as `nc -N` does with such a
  file. The only reply was `OK`, and the feeder stayed spare. That keeps a line that was cut short from
  running, but an `ERR` would tell the planner that a protection is missing.
- **With a memory limit, a planner who pauses can be cut off well within the minute in NOTES.md.** In
  256 MB, 60 planners each asked twice for a 2.7 MB `LIST FEEDERS`, and began to read after 15 s. For 33,
  the connection ended partway through the first list, which only its count shows. One planner alone got
  both lists, and so did all 60 with no limit. It's the server library's way of freeing memory.
- **README.md doesn't say how to take a backup, and a copy of a running server's folder may not open.** If
  the server saves a snapshot between the copying of its two files, the copy can be refused as damaged,
  with exit code 4. It didn't open empty.
