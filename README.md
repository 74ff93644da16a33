# rollout

Places patch waves in each host's weekly maintenance windows, around its team's blackout dates and with a gap between waves. It can also limit how many hosts of a group are down at once, and carry on from the waves that a host has already had. Each wave starts as early as it can. Hosts that don't fit before the deadline are listed, with the rule that blocked them.

    stet build -o tmp/rollout
    tmp/rollout examples/january.json    # or give it the JSON on standard input

```
placed	db-1	kernel	2027-01-16T22:00:00+01:00	2027-01-16T23:30:00+01:00
placed	db-1	firmware	2027-01-23T22:00:00+01:00	2027-01-24T01:00:00+01:00
placed	web-1	kernel	2027-01-11T02:00:00-08:00	2027-01-11T03:30:00-08:00
placed	web-1	firmware	2027-01-13T02:00:00-08:00	2027-01-13T05:00:00-08:00
unplaced	db-2	firmware	blackout	wherever a window has room, it would overlap a blackout (kernel can't end before 2027-01-24T02:30:00+05:30)
unplaced	web-2	firmware	window	no window that's left has room for it (kernel can't end before 2027-01-12T04:30:00Z)
rollout: 2 of 4 hosts couldn't be placed
```

## Input
See [examples/january.json](examples/january.json). Every field but `limits`, `groups` and `done` is required, and an unknown one is refused. So is a key that's repeated, and half of a surrogate pair, such as `\udce9`, in any key or string.

| Field | What it holds |
|-|-|
| `start`, `deadline` | RFC 3339 times on a whole minute. No wave begins before the start or ends after the deadline. |
| `gap` | The least time from one wave's end to the next one's start on a host, such as `90m`, `36h` or `2d`. |
| `waves` | Each wave's `name` and `duration`, in order. Every host gets every wave that it hasn't had. |
| `blackouts` | Each team's dates, such as `2027-01-17` or `2027-01-29..2027-02-02`, which includes both ends. List a team that has none with `[]`. |
| `limits` | The most hosts of each group that may be down at once, as in `{"db": 1, "site-a": "25%"}`. A percentage is of all the group's hosts, rounded down, but is at least one. |
| `hosts` | Each host's `name`, `team`, UTC `offset` (`+05:30`, `-08:00` or `Z`) and weekly `windows`, any `groups` that it's in, as in `["db", "site-a"]`, and what it has `done`. |

A window is written as `Sat 22:00-04:00`, which closes on Sunday, or as `Mon-Fri 02:00-05:00` or `Sat-Sun 00:00-24:00`. With a range of days, it opens on each of them, so `Sat-Sun 22:00-04:00` is two nights, and ends on Monday morning. Windows that touch count as one. Windows and blackout dates go by the host's own clock, whose offset is fixed, so there's no daylight saving time.

A host is down from a wave's start until its end. Hosts are planned one at a time, each around those before it, so list the most urgent first. An unplaced host takes up no room in its groups, but for a wave that's under way.

To plan again from a new `start`, give each host the last wave that it has had and when that ended:

    "done": {"wave": "kernel", "ended": "2027-01-16T23:30:00+01:00"}

Only the waves after that one are planned, and the first of them still waits for the gap after `ended`. The host counts in its groups' percentages however many waves it has left.

For a wave that's still under way, give the time that it will end, which may be after the start by up to the wave's duration. Its host is down in all its groups from the start until then, wherever it's listed and even if it's unplaced. Such waves may put a group over its limit, and the group's other waves then wait until there's room.

## Output
Columns are separated by tabs, and times are the host's own. A `placed` row has the host, the wave, its start and its end. If the host has `done`, a `done` row comes just before those, with the host, that wave, `-` and when it ended. A host that has had every wave gets only that row, and counts as placed. An unplaced host has just one row, after all those, with the wave that didn't fit and the first of these rules that left it no start:

1. `deadline`: it would end too late, even if it began at the start or right after the wave before, which may be under way.
2. `gap`: it would end too late once the gap has passed.
3. `window`: from then until the deadline, no window has room for it.
4. `blackout`: wherever a window has room, it would overlap a blackout.

Those are for a host that wouldn't fit even without its groups. Any other gets the rule `limit`, with a reason such as `too many hosts of db would be down at once`. The host is tried with its first group, then its first two, and so on. The row has the group that was added when it stopped fitting, and the wave that had no start in that try.

The exit code is 0 if every host is placed, 1 if any isn't, 2 for input that can't be used, and 3 if the plan is incomplete, because output was lost or the file changed while the plan was being printed. It's 141 if the output's reader goes away, as `head` does. The count of unplaced hosts goes to standard error.

## What's proved
A rollout takes one of two paths:
- The **plain path** takes any rollout with `limits` or `done`, or whose key `hosts` is written with an escape. It reads the input whole, and uses the plain planner (src/plan.stet).
- The **quick path** takes the rest. It reads the hosts in pieces, and uses the quick planner (src/quick.stet) for all but a few unusual ones, which go to the plain planner.

The proofs are mostly about placing waves. On both paths, reading the input's times and windows and printing the rows are only tested. A host's clock always means its fixed offset, so nothing here allows for daylight saving time.

**These are proved of both planners,** for every host and rollout, leaving groups aside:
- Jumping to the next window gives the same start as trying every minute in order, or blames the same rule. The plain search is proved equal to src/scan.stet, and the quick planner to the plain one.
- Every minute of a wave is inside a window and outside all blackouts. Joining windows that touch or overlap neither gains nor loses a minute, and nor does joining blackouts.
- Successive waves are at least the gap apart, even if the earlier one is `done`. Those that are planned lie between the start and the deadline.
- A placed host has one start for each wave after the one that's `done`, and none for that one or any before it.
- If there's any way to fit a host's waves, they're all placed, and no valid plan starts any of them earlier.
- An unplaced host's rule is the first of the four that blocks its wave.
- Placing a host always ends, and never crashes, unless memory runs out. That doesn't cover reading it, building the table of blackouts or printing its rows.

With `limits`, src/stagger.stet then fits each host around the hosts before it in its groups. These are proved, for any host and any waves that its groups already have:
- No planned wave takes a group over its limit, counting the waves that are under way. A placed host's planned waves are all counted in each of its groups, and an unplaced one's in none.
- Before any host is planned, a group counts each of its hosts whose `ended` is after the start as down from the start until then, and no other.
- Each wave keeps the rules above, and starts at the first minute at which it can and all the host's groups have room until it ends. That includes the starts that are skipped because an earlier host had ruled them out.
- If there's any way to fit a host's waves around the hosts before it, they're all placed. Those hosts never move, so listing the hosts in another order may place more.
- A host that wouldn't fit without its groups gets the plain planner's answer. Any other unplaced host fits with the groups that it lists before the one that's blamed, and the wave that's named has no start once that one is added.
- A percentage is rounded down, but to no less than one host.
- Finding a host's answer always ends, and never crashes, unless memory runs out. Counting its waves in its groups is only proved to end.

These are proved of the code around the planners:
- Both readers find a host's blackouts by the exact name of its team.
- A `done` that's accepted stands for the wave with exactly that name, and the time that's read for its `ended` is after the start by no more than that wave's duration.
- On the quick path, each host that the reader hands over is answered once and in order, with its own plan (src/planner.stet).
- The quick path holds back unplaced hosts and some text, to write them later. Packing and unpacking a block of those hosts, or holding back that text, loses, repeats and reorders nothing.

### Checked on every run of the quick path
"Every host is in the answer once" isn't proved from input to output. On the plain path, and so for any rollout with `limits` or `done`, it's only tested. On the quick path, these checks back it up:
- The pieces have to cover each byte of the list of hosts just once, or the plain path takes over. It's proved that no other pieces pass that check.
- A piece that's read again has to have the same checksum, or the plan stops with exit code 3.
- The cores have to hand over and write every piece once and in order, and the placed and unplaced hosts have to add up to the number that the first reading found. Otherwise the program crashes, with exit code 101. The same reader counts both times, so this wouldn't catch a host that it always skips.

The rest of the file is read before and after the hosts are checked. It has to have the same checksum both times, or the plain path takes over. So new hosts aren't planned with old blackouts.

The quick path also checks that blackouts are whole days. On both paths, if a bug took an index or a sum out of range, the program would crash rather than go on.

### Only tested
- Reading the JSON, its dates and its windows, finding where each host begins and ends, and finding names that are used twice, repeated keys and halves of surrogate pairs. The quick reader is compared with the plain one.
- That the reader hands every host to a planner, with the team, offset and windows that it read for it.
- Reading limits and groups, counting each group's hosts, and giving src/stagger.stet each host in order, with its own groups and their limits.
- That a valid `done` is accepted, that its `ended` is read as written, that it reaches the planner with its own host, and that the quick path leaves any rollout that has one to the plain path.
- Turning an answer into rows of text. The quick printer is compared with the plain one.
- Passing each piece's rows and each block of unplaced hosts to the output just once, and that the cores never wait for each other forever. Simulations try different orders of the cores.
- That the plain path's loop over all the hosts (src/report.stet) prints each once.

One test compares whole plans from both paths, from JSON to rows, with a separate minute-by-minute model, and others do so for plans with limits, with `done` and with both, including waves under way and groups that fill their windows. test/groups.sh follows the printed plan for 100,000 hosts, and counts how many are down. test/done.sh plans as many again from halfway, with and without waves under way, and expects the waves that are left to stay where they were. How long a plan takes isn't proved, and test/full_sites.sh times eight fleets whose sites fill up.

## Speed
A file with no `limits` or `done` is read twice, in pieces and on all cores: once to check it, and once to print the plan. Between the two, nothing is kept of a host but four bytes for its name. These times are for a year's rollout of 12 waves, on four cores, with the plan written to a file:

    stet build bench/fleet.stet -o tmp/fleet
    tmp/fleet 1000000 > tmp/fleet.json
    tmp/rollout tmp/fleet.json > tmp/plan

| Input | Time | Memory |
|-|-:|-:|
| The example's four hosts | 0.6 ms | 2.5 MB |
| 50,000 hosts | 18 ms | 6 MB |
| A million hosts (141 MB, and a plan of 1 GB) | 0.2 to 0.25 s | 10 MB |
| The same on one core | 0.66 s | 8 MB |
| The same from a pipe, which has to be kept whole | 0.34 s | 150 MB |
| The same with an escape in every host | 0.8 s | 10 MB |
| The same with a mistake, which the plain reader then describes | 1.1 s | 720 MB |

For the million, about three quarters of the time is the kernel writing the plan. The cores take turns to write, so if other work keeps some busy, set `STET_CORES` to the number that are free.

A rollout with `limits` is read whole, and planned on one core. `tmp/fleet 100000 25%` puts each host in a service of ten, with a limit of 1, and a site of 10,000, with the limit that's given:

| Input | Time | Memory |
|-|-:|-:|
| 100,000 hosts, and 25% of a site | 0.9 s | 140 MB |
| The same with 10 of a site, which leaves most unplaced | 1 s | 130 MB |
| A million hosts, and 25% of a site | 9 s | 1.2 GB |

When a group of 50 or more hosts fills its windows, those with the same windows and offset share what they've ruled out. These times are for 100,000 hosts in such services and sites, with 12 waves of up to an hour:

| Input | Time | Memory |
|-|-:|-:|
| A half-hour window every hour, and 2 of a site, for a year | 1.3 s | 650 MB |
| The same with 15 of a site, and a gap of `1d` | 1.4 s | 650 MB |
| The same with 2 of a site, which mixes 5 offsets, 5 teams and 5 lists of windows | 1.5 s | 430 MB |
| One window a night, and 1 of a site, until 2099 | 0.4 s | 130 MB |
| The same, mixing 5 offsets, 5 teams and 5 lists of windows | 1.1 s | 170 MB |
| A window every hour, and 1 of a site until 2099, with waves that leave a scrap of each unused | 3.4 s | 670 MB |

**A site stays slow if its hosts have many different lists of windows or offsets, which all fall in the same few hours and fill them.** Each list and offset still looks once at every window that's full:

| Input | Time |
|-|-:|
| 100 lists within the same hour of each night, and 1 of a site, until 2099 | 2 s |
| The same with 1,000 lists | 9 s |
| The same where nearly every host has its own | 90 s |
| Each host has its own 20 of the 24 half-hour windows, and 2 of a site, for a year | 26 s |

To a lesser degree, so do many teams whose blackouts hold the only room that's left, and many different sets of large groups. With nightly windows, a limit of 1 and a deadline in 2099, 1,000 teams of some 1,900 blackouts each take 6 s. Putting each host in three more groups of 10,000 at random, all with that limit, takes 5 s, or 10 s with a window every hour.

A rollout in which any host has `done` is also read whole, and planned on one core. With the first wave done on every host:

| Input | Time | Memory |
|-|-:|-:|
| 100,000 hosts | 0.5 s | 110 MB |
| The same with 25% of a site | 1 s | 175 MB |
| A million hosts | 5 s | 1 GB |
| Five million hosts, which is near the size limit | 24 s | 5 GB |

To time one search of the plain planner against the per-minute scan:

    stet build bench/main.stet -o tmp/bench
    tmp/bench

| A search with a year to its deadline | Scanning | Jumping |
|-|-:|-:|
| Nightly windows, after a freeze of nine months | 10 ms | 23 ns |
| A weekly window, blacked out 50 weeks running | 1.6 ms | 1.5 µs |
| A wave that's longer than every window | 14 ms | 81 ns |
