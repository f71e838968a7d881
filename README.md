# Shedding Block Registry

When a grid is short of power, its control room has to cut demand quickly, or the whole grid may fail. It
*sheds load* by switching off groups of customers in turn, so that nobody is cut off for long. This program
is a TCP server that holds the authoritative map of those groups, and lets several planners change it at once.

- A **feeder** is a power line that supplies some customers, and can be switched off by itself. One that
  supplies a hospital or a water pump can be **protected**, which keeps it out of every block.
- A **block** is a group of feeders that are switched off together. It has a **target**, which is how much
  power that should save, and a **tolerance**, which is how far from the target it may be.
- A **profile** is a season or an hour to plan for, such as a winter evening or a summer midday. Each feeder
  has a **load** under each profile, which is the megawatts that it draws then.

The server only accepts a change if every block still sheds its target, give or take its tolerance, under
every profile, and no protected feeder is in a block. A change is on disk before it's acknowledged.

## An example

Build the server, and start it on a new folder:

    stet build
    tmp/main --listen 127.0.0.1:7000 --data data

In another terminal, connect with any line client, such as `nc 127.0.0.1 7000`. Send the lines that are
marked `>`, without the mark:

    > PROFILE winter; PROFILE summer
    OK 1
    > FEEDER mill winter=12 summer=10; FEEDER town winter=8 summer=10.5
    OK 2
    > FEEDER port winter=11 summer=11; FEEDER hospital winter=1 summer=1; PROTECT hospital
    OK 3
    > BLOCK A 20 2; MOVE mill - A; MOVE town - A
    OK 4
    > MOVE mill A -
    ERR out_of_tolerance A winter 8 18 22
    > MOVE hospital - A
    ERR misplaced hospital protected
    > MOVE mill A -; MOVE port - A
    OK 5
    > SHOW BLOCK A
    OK 5 5
    target 20 tolerance 2
    sheds winter 19
    sheds summer 21.5
    feeder port
    feeder town

Block A has to shed 20 MW, give or take 2. In a `MOVE`, `-` means no block. Taking the mill out is refused,
because A would then shed only 8 MW in winter, and the hospital can't take its place. Swapping the mill for
the port in one line is accepted.

## The protocol

Each request is one line, which ends with a line feed. Names have 1 to 64 ASCII letters, digits and
`-_./`, and begin with a letter or digit. Case matters. Power is in megawatts, up to 1,000,000, with at
most three decimals. A feeder that exports power has a negative load.

So that a web page can't send edits, a connection is closed with no reply if its first line looks like an
HTTP request, as `SHOW BLOCK HTTP/1.1` does. To use such a name in your first request, send a blank line
before it.

### Targets and tolerances

A profile's **demand** is the sum of every feeder's load under it, whether in a block, spare or
protected. A target or a tolerance is a **figure**, which is megawatts or a share of demand, as in
`BLOCK A 5% 0.5%` or `BLOCK A 5% 3`. A share is from 0 to 100, with at most three decimals and `%`
directly after it. Any share of a negative demand is 0.

Under each profile, a block is held to its **override** there, or else to its ordinary figures. Its
*low* is the exact target minus the exact tolerance, rounded up to a kilowatt, and its *high* is their
sum, rounded down. If low is above high, no total fits.

### Proposals

A **proposal** is one or more edits with `;` between them. They're made in order, and accepted or
refused together, and only the final map has to be within tolerance, at the demand that it ends with.
So a change to any feeder can be refused over a block that the proposal never names. The reply is
`OK revision`, where the revision counts the accepted proposals.

A proposal that's sent again is a new one. So one that merges a feeder and registers it again adds a load
twice. If no reply came, look at the map before you resend.

| Edit | What it does |
|-|-|
| `PROFILE name feeder=MW …` | Registers a profile, with a load for every feeder |
| `FEEDER name profile=MW …` | Registers a feeder, with a load under every profile. It starts *spare*, in no block |
| `LOAD feeder profile MW` | Changes one load |
| `BLOCK name target tolerance` | Creates a block, or changes its ordinary figures and keeps its overrides. Fill a new one in the same proposal |
| `OVERRIDE block profile target tolerance` | Gives a block its own figures under that profile, in place of any earlier override |
| `REMOVE OVERRIDE block profile` | Brings the ordinary figures back under that profile |
| `MOVE feeder from to` | Moves a feeder between blocks, if it's still in `from`. `-` means no block |
| `PROTECT feeder`, `UNPROTECT feeder` | Protects a spare feeder, or makes a protected one spare |
| `MERGE feeder into` | Adds the first feeder's load to the second's under every profile, and removes the first, which may be spare or in a block. It can't be protected, even if the second is, so `UNPROTECT` it first. The second keeps its name and its place, so the load joins its block, if it has one |
| `REMOVE PROFILE name`, `REMOVE FEEDER name`, `REMOVE BLOCK name` | Removes a profile, a spare feeder or an empty block. A profile's or a block's overrides go with it |

### Questions

A **question** is answered by `OK revision count`, and then that many lines. A *place* is `spare`,
`protected` or `block name`.

| Question | Its lines |
|-|-|
| `SHOW BLOCK name` | `target figure tolerance figure`, then `sheds profile MW` for each profile, `override profile target figure tolerance figure` for each override, and `feeder name` for each feeder |
| `SHOW PROFILE name` | `demand MW`, then `block name sheds MW low MW high MW` for each block |
| `SHOW FEEDER name` | Its place, then `load profile MW` for each profile |
| `LIST BLOCKS` | `name target figure tolerance figure` for each, with its ordinary figures |
| `LIST MARGINS` | `block profile MW` for each block: the profile under which its total is nearest its low or high, and how near. A tie goes to the profile registered first. With no profiles there are no lines |
| `LIST FEEDERS` | `name place` for each, which is the whole map |
| `LIST PROFILES` | Each name |

### Errors

An error is one line that begins with `ERR`. Apart from `outcome_unknown`, it means that nothing changed.

| After `ERR` | What it means |
|-|-|
| `out_of_tolerance block profile total low high` | The block would shed `total` under that profile |
| `misplaced feeder place` | The feeder is in that place, and not where the edit needs it |
| `missing_load feeder profile` | A registration left out that load |
| `unknown kind name`, `exists kind name`, `not_empty block` | The name isn't registered, is already, or still has feeders |
| `no_override block profile` | Both are registered, but there's no such override to remove |
| `too_large feeder profile` | A merge would take its second feeder's load beyond 1,000,000 MW either way. It names the earliest registered such profile |
| `too_many kind` | The quotas are 20,000 feeders, 500 blocks, 300 profiles, and 50,000 edits in a line |
| `bad_edit position`, `bad_query` | The line is malformed, or a `MERGE` names one feeder twice. The first edit is at position 1 |
| `unavailable` | The server is short of disk or memory, or is stopping. Try again later |
| `outcome_unknown` | The proposal may have been saved. Look at the map, as you should if no reply comes |
| `not_a_command`, `too_long`, `busy` | The first word is unknown or the line isn't UTF-8, the line is over 4 MiB, or the server has no room for the connection or no memory for its line or its answer. The connection is then closed |
| `no_line_ending` | You closed your sending side after a last line that has no line feed. It may have been cut short, so it wasn't run. This follows the replies to the earlier lines, and the connection is then closed |

## Running it

There's no sign-in or encryption, so listen only where everyone is a planner. Once the folder has
data, set `DATA_THERE=1`, and the server will refuse to start empty on a mistyped path.

### Backups and upgrades

A backup is a copy of the folder, taken while the server is stopped. A copy of a running server's folder
may be refused as damaged. The server keeps no second copy of its own, so if a killed server's log loses
its end, the next start goes on without those changes, and only logs a warning.

To upgrade, stop the server with SIGTERM, and check that it exits with 0, since a new build won't replay the
log that another left behind. If it can't save, as on a full disk, it exits with 1 and has lost nothing.
Mend the cause, and then start and stop the same build again. A new build opens what any earlier one saved,
but an earlier build may refuse what a later one saves, so take a backup first.

### Exit codes

A start that can't go ahead says why on standard error.

| Code | What it means |
|-|-|
| 0 | The server stopped, and saved its state |
| 1 | It failed for a reason that isn't below, such as a port that's in use or a stop that can't save |
| 2 | An option is bad or missing, another build left a log behind, or `DATA_THERE=1` is set and there's no data |
| 3 | Another process is using the folder |
| 4 | The data is damaged, so restore a backup |
| 101 | It met a bug, such as a snapshot whose checksums are right but whose map breaks a rule |
| 102 | It ran out of memory |

### Memory

Allow the server 256 MB if the quotas may fill, and 384 MB if they do and most blocks also have an
override under most profiles. With that much, it's back within 10 s of a kill. With less, it may be unable
to save its state. `STET_MEMORY=256M` sets a limit, and a flood of lines of megabytes can take the process
up to a quarter past it.

A limit also shortens the longest line. In 256 MB, an empty server takes about 3 MB and a full one about
2 MB, and a longer line gets `busy`. So may a planner who has closed their sending side while it waits. A
planner who pauses in a long answer may be cut off within the minute, so check that an answer has as many
lines as its count.

### What a proposal costs

Each proposal copies and checks the whole map, while other requests wait. With every quota full, that
takes about 40 ms, or twice that with shares and every override. So send a bulk update as a few long lines:
20,000 loads then take well under a second, against some 12 minutes one at a time. `SHOW PROFILE` and
`LIST MARGINS` add up the whole map too, and a line that removes tens of thousands of blocks can take seconds.

To keep a restart short, proposals wait for a snapshot of the map after every 2 s or so of such work. That
takes up to a second with every quota full.

## What's proved

These are proved for every map and every proposal.
- **Every block stays within tolerance,** under every profile, at the demand as it then stands. The server
  checks that on every proposal, and the check is proved to add up the right loads exactly and to round as
  described above. `SHOW PROFILE` and `LIST MARGINS` start from the same totals, lows and highs, and
  `LIST MARGINS` picks the profile where a block is nearest its low or high.
- **A good proposal is accepted, and does just what it says.** It's accepted exactly when each of its edits
  can be made in turn, within the quotas of feeders, blocks and profiles, and the map that they make is
  within tolerance. It then makes every edit in order, changes nothing else, and adds one to the revision.
- **A refused proposal changes nothing, and the refusal is true.** It gives a real reason why the first
  impossible edit can't be made, or else a block and a profile that break, with the true total, low and high.
- **A protected feeder stays protected,** and can't be removed or merged away, unless a proposal unprotects
  that very feeder.
- **An override applies only to its own block and profile.** It stays until it's replaced or removed, or its
  block or profile is removed. A name that's registered again has none.
- **A merge leaves every profile's demand the same,** to the kilowatt. It changes no third feeder, and no
  block's figures or overrides.
- **The map is always whole.** No feeder is in two blocks, or is both protected and in a block. Every feeder
  has a load under every profile, no profile is listed twice, and nothing names a block or a profile that
  doesn't exist. The server checks all that and the tolerances when it loads a snapshot, and won't start
  if one is broken.

src/meaning.stet says what each edit means, and src/figures.stet and src/shedding.stet say what it means to
be within tolerance. The proofs are about the map in memory, once a line has been read as edits. They
assume enough memory and disk. A server that's short of either can turn away a good proposal, and one that's
short of memory can crash.

## What's only tested

- **Reading lines and writing replies.** Generated proposals, their refusals and the answers to questions
  are compared with a plain model, to the kilowatt and under up to four profiles. Malformed lines and
  `too_many` have examples instead, and a file is cut at every byte to show that only whole lines are run.
- **Planners who work at once.** They see one history, in which every map is within tolerance.
- **Crashes and bad disks.** Acknowledged changes survive kills, power failures and full or failing disks,
  no proposal is half saved, and no reply shows a map that a power failure then undoes. Those run in
  simulation, and scripts also kill the built server. The storage library documents one exception to the
  last, which isn't tested: a sync fails, the server crashes, and it restarts on a full disk.
- **Backups, upgrades and failed starts.** Another build opens the data whenever a stop exits with 0. A
  backup opens with the same map and revision, and so do small files from three earlier builds. Exit codes
  0 to 4 have tests, and 101 and 102 don't.
- **Memory and speed.** In the memory above, a full registry keeps serving, saves at SIGTERM and is back
  within 10 s of a kill. The 10 s rests on timings from one machine, where the slowest start would take
  about 8 s, and opening an earlier build's full registry in that memory was only measured by hand. A memory
  limit changes no reply while there's memory to spare, and more blocks make no request much slower.
- **When a connection is closed.** That's after silence, a slow line, unread replies, a browser's request,
  a line that's too long or too many connections. No test gets `busy` for lack of memory.

`stet prove` checks the proofs, and `stet test --scripts` runs the tests. The scripts in slow/ take minutes,
and are run by hand.
