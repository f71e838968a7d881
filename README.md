# Shedding Block Registry

A TCP server that holds the authoritative map of feeders to load-shedding blocks. It accepts a change
only if every block still sheds its target, give or take its tolerance, under every load profile, and
no protected feeder is in a block. A target or a tolerance is megawatts or a share of demand, and a
block can have figures of its own under any profile. A change is on disk before it's acknowledged.

## Running it

    stet build
    tmp/main --listen 127.0.0.1:7000 --data data

There's no sign-in or encryption, so listen only where everyone is a planner. Once the folder has
data, set `DATA_THERE=1`, and the server will refuse to start empty on a mistyped path.

- **Memory.** Allow it 256 MB if the quotas may fill, and 384 MB if they do and most blocks also have an
  override under most profiles. In that, it's back within 10 s of a kill. With less, it may be unable to
  save its state. `STET_MEMORY=256M` sets a limit, which a flood of lines of megabytes can take the
  process up to a quarter past.
- **Upgrades.** Stop it with SIGTERM, and check that it exits with 0, since a new build won't replay the
  log that another left behind. If it can't save, as on a full disk, it exits with 1 and has lost nothing.
  Mend the cause, and then start and stop the same build again. Data from any earlier build opens as it
  is, but builds from before `no_line_ending` can't read what this one saves, so take a backup first.
- **Backups.** A backup is a copy of the folder, taken while the server is stopped. A copy of a running
  server's folder may be refused as damaged.

Connect with any line client, such as `nc 127.0.0.1 7000`, and send the lines marked `>`:

    > PROFILE winter; PROFILE summer
    OK 1
    > FEEDER mill winter=12 summer=10; FEEDER town winter=8 summer=10.5
    OK 2
    > FEEDER port winter=11 summer=11; FEEDER hospital winter=1 summer=1; PROTECT hospital
    OK 3
    > BLOCK A 20 2; MOVE mill - A; MOVE town - A
    OK 4
    > MOVE mill A -
    ERR out_of_tolerance A winter 8 18 22
    > MOVE hospital - A
    ERR misplaced hospital protected
    > MOVE mill A -; MOVE port - A
    OK 5
    > SHOW BLOCK A
    OK 5 5
    target 20 tolerance 2
    sheds winter 19
    sheds summer 21.5
    feeder port
    feeder town

## The protocol

Each request is one line, which ends with a line feed. Names have 1 to 64 ASCII letters, digits and
`-_./`, and begin with a letter or digit. Case matters. Power is in megawatts, up to 1,000,000, with at
most three decimals. A feeder that exports power has a negative load.

A profile's **demand** is the sum of every feeder's load under it, whether in a block, spare or
protected. A target or a tolerance is a **figure**, which is megawatts or a share of demand, as in
`BLOCK A 5% 0.5%` or `BLOCK A 5% 3`. A share is from 0 to 100, with at most three decimals and `%`
directly after it. Any share of a negative demand is 0.

Under each profile, a block is held to its **override** there, or else to its ordinary figures. Its
*low* is the exact target minus the exact tolerance, rounded up to a kilowatt, and its *high* is their
sum, rounded down. If low is above high, no total fits.

A **proposal** is one or more edits with `;` between them. They're made in order, and accepted or
refused together, and only the final map has to be within tolerance, at the demand that it ends with.
So a change to any feeder can be refused over a block that the proposal never names. The reply is
`OK revision`, where the revision counts the accepted proposals.

A proposal that's sent again is a new one. So one that merges a feeder and registers it again adds a load
twice. If no reply came, look at the map before you resend.

| Edit | What it does |
|-|-|
| `PROFILE name feeder=MW …` | Registers a profile, with a load for every feeder |
| `FEEDER name profile=MW …` | Registers a feeder, with a load under every profile. It starts *spare*, in no block |
| `LOAD feeder profile MW` | Changes one load |
| `BLOCK name target tolerance` | Creates a block, or changes its ordinary figures and keeps its overrides. Fill a new one in the same proposal |
| `OVERRIDE block profile target tolerance` | Gives a block its own figures under that profile, in place of any earlier override |
| `REMOVE OVERRIDE block profile` | Brings the ordinary figures back under that profile |
| `MOVE feeder from to` | Moves a feeder between blocks, if it's still in `from`. `-` means no block |
| `PROTECT feeder`, `UNPROTECT feeder` | Protects a spare feeder, or makes a protected one spare |
| `MERGE feeder into` | Adds the first feeder's load to the second's under every profile, and removes the first, which may be spare or in a block. It can't be protected, even if the second is, so `UNPROTECT` it first. The second keeps its name and its place |
| `REMOVE PROFILE name`, `REMOVE FEEDER name`, `REMOVE BLOCK name` | Removes a profile, a spare feeder or an empty block. A profile's or a block's overrides go with it |

A **question** is answered by `OK revision count`, and then that many lines. A *place* is `spare`,
`protected` or `block name`.

| Question | Its lines |
|-|-|
| `SHOW BLOCK name` | `target figure tolerance figure`, then `sheds profile MW` for each profile, `override profile target figure tolerance figure` for each override, and `feeder name` for each feeder |
| `SHOW PROFILE name` | `demand MW`, then `block name sheds MW low MW high MW` for each block |
| `SHOW FEEDER name` | Its place, then `load profile MW` for each profile |
| `LIST BLOCKS` | `name target figure tolerance figure` for each, with its ordinary figures |
| `LIST MARGINS` | `block profile MW` for each block: the profile under which its total is nearest its low or high, and how near. A tie goes to the profile registered first. With no profiles there are no lines |
| `LIST FEEDERS` | `name place` for each, which is the whole map |
| `LIST PROFILES` | Each name |

| After `ERR` | What it means |
|-|-|
| `out_of_tolerance block profile total low high` | The block would shed `total` under that profile |
| `misplaced feeder place` | The feeder is in that place, and not where the edit needs it |
| `missing_load feeder profile` | A registration left out that load |
| `unknown kind name`, `exists kind name`, `not_empty block` | The name isn't registered, is already, or still has feeders |
| `no_override block profile` | Both are registered, but there's no such override to remove |
| `too_large feeder profile` | A merge would take its second feeder's load beyond 1,000,000 MW either way. It names the earliest registered such profile |
| `too_many kind` | The quotas are 20,000 feeders, 500 blocks, 300 profiles, and 50,000 edits in a line |
| `bad_edit position`, `bad_query` | The line is malformed, or a `MERGE` names one feeder twice. The first edit is at position 1 |
| `unavailable` | The server is short of disk or memory, or is stopping. Try again later |
| `outcome_unknown` | The proposal may have been saved. Look at the map, as you should if no reply comes |
| `not_a_command`, `too_long`, `busy` | The first word is unknown or the line isn't UTF-8, the line is over 4 MiB, or the server has no room for the connection or no memory for its line or its answer. The connection is then closed |
| `no_line_ending` | You closed your sending side after a last line that has no line feed. It may have been cut short, so it wasn't run. This follows the replies to the earlier lines, and the connection is then closed |

Apart from `outcome_unknown`, an error means that nothing changed.

Under a memory limit, a line of megabytes may get `busy`, and so may a planner who has closed their
sending side meanwhile. A planner who pauses in a long answer may be cut off within the minute, so check
that an answer has as many lines as its count.

## What's proved

These are proved for every map and every proposal. src/meaning.stet says what each edit means, and
src/figures.stet and src/shedding.stet say what it means to be within tolerance.
- After every accepted proposal, each block is within its exact target and tolerance under every
  profile, at the demand as it then stands. The server checks that on every proposal, and the check is
  proved to add up the right loads exactly, for the block and for demand.
- A low and a high are rounded as described above, so a total lies between them just when it's within
  the exact figures. `SHOW PROFILE` and `LIST MARGINS` start from the same totals, lows and highs as that
  check, and `LIST MARGINS` picks the profile where a block is nearest its low or high.
- An override applies only to the block and profile that it was given for. It stays until it's replaced
  or removed, or its block or profile is removed. A block or profile that's registered again has none.
- A proposal is accepted exactly when each of its edits can be made in turn, within the quotas of
  feeders, blocks and profiles, and the map that they make is within tolerance. So a MOVE with the
  wrong `from` is refused, and so is a registration with a load missing or left over.
- An accepted proposal makes every edit, in order, and adds one to the revision. Each edit records
  just the place, loads, figures or override that it gives, and a new feeder starts spare.
- A merge gives the second feeder the exact sums of the loads as they then are, and removes the first.
  Every profile's demand is the same after it, to the kilowatt. The second feeder's place, every third
  feeder, and every block's figures and overrides stay as they were.
- A proposal changes only what it names. Every other place, load, target and tolerance stays as it
  was, and each load stays with its own profile as others are added or removed.
- A refused proposal changes nothing, and the refusal is true. It gives a real reason why the first
  impossible edit can't be made, or else a block and profile that break, with the true total, low
  and high.
- A protected feeder stays protected, and can't be merged away, unless a proposal unprotects that
  very feeder. No feeder is in two blocks, or is both protected and in a block.
- Every feeder has a load under every profile, no profile is listed twice, and no feeder or override
  names a block or profile that doesn't exist. These and the tolerances are also checked whenever a
  snapshot is loaded, and the server doesn't start if one is broken.

The proofs are about the map in memory, once a line has been read as edits. Reading the line, building
the reply to a proposal or a question, and keeping the map across a restart are only tested. The proofs
also assume enough memory and disk. A server that's short of either can turn away a good proposal, and
one that's short of memory can crash.

## What's only tested

- Parsing, the answers to questions and the wording of replies. Generated proposals, and their
  refusals, are compared with a plain model, to the kilowatt and under up to four profiles. Malformed
  lines and `too_many` have examples instead.
- That acknowledged changes survive kills, power failures and full or failing disks, and that no
  proposal is half saved. Those run in simulation, with one planner and with several waiting at once,
  and scripts also kill the built server. Damage to saved files is another matter: if a killed
  server's log loses its end, the next start goes on without those changes, and only logs a warning.
- That overrides keep their blocks and profiles across a restart, and that data from before shares,
  or before merges, opens with the same map and revision. test/old_data has files that such builds saved.
  That a full registry from an earlier build opens in the memory above was only measured by hand.
- That a full registry keeps serving, saves at SIGTERM and is back within 10 s of a kill, in the memory
  above. Scripts try that after each kind of edit, and with many planners sending the costliest lines. The
  longest are in slow/, which is run by hand. The 10 s rests on timings from one machine, where the
  slowest start would take about 8 s.
- That another build opens the data whenever a stop exits with 0, in simulation with failing disks.
- That a line with no ending is never run and gets its error, with a file that's cut at every byte.
- That no answer or refusal shows a map that a power failure then undoes. The engine documents one
  exception, which isn't tested: a sync fails, the server crashes, and it restarts on a full disk.
- That planners who work at once see one history, in which every map is within tolerance.
- When a connection is closed: after silence, a slow line, unread replies or a browser's request, in
  simulation, and with `too_long` or `busy`, on the built server. That's `busy` for too many
  connections. No test gets `busy` for lack of memory.
- That a memory limit changes no reply while there's memory to spare, and that no request is much
  slower with the same feeders in more blocks.

Each proposal copies and checks the whole map, while other requests wait. With every quota full, that
takes about 40 ms, or twice that with shares and every override, so send a bulk update as a few long
lines. `SHOW PROFILE` and `LIST MARGINS` add up the whole map too. A line that removes tens of thousands
of blocks can take seconds. To keep a restart short, proposals wait for a snapshot after every 2 s or so
of such work, which takes up to a second with every quota full.
