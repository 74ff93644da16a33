# rollout

`rollout` plans when to patch each host of a fleet. You give it the waves of patches, each host's weekly maintenance windows and each team's blackout dates, and it gives every wave on every host the earliest start that it can have. It lists the hosts that don't fit before the deadline, and says why. It can also limit how many hosts of a group are down at once, and plan again partway through a rollout.

## Plan a rollout
Describe the rollout in a JSON file, such as [examples/january.json](examples/january.json):

```json
{
  "start": "2027-01-11T00:00:00Z",
  "deadline": "2027-02-01T00:00:00Z",
  "gap": "36h",
  "waves": [
    {"name": "kernel", "duration": "90m"},
    {"name": "firmware", "duration": "3h"}
  ],
  "blackouts": {
    "payments": ["2027-01-17", "2027-01-29..2027-02-02"],
    "web": []
  },
  "hosts": [
    {"name": "db-1", "team": "payments", "offset": "+01:00", "windows": ["Sat 22:00-04:00"]},
    {"name": "db-2", "team": "payments", "offset": "+05:30", "windows": ["Sun 01:00-05:00"]},
    {"name": "web-1", "team": "web", "offset": "-08:00", "windows": ["Mon-Fri 02:00-05:00"]},
    {"name": "web-2", "team": "web", "offset": "Z", "windows": ["Tue 03:00-05:00", "Thu 03:00-05:00"]}
  ]
}
```

Build the program, and give it the file by name or on standard input:

    stet build -o tmp/rollout
    tmp/rollout examples/january.json

```
placed	db-1	kernel	2027-01-16T22:00:00+01:00	2027-01-16T23:30:00+01:00
placed	db-1	firmware	2027-01-23T22:00:00+01:00	2027-01-24T01:00:00+01:00
placed	web-1	kernel	2027-01-11T02:00:00-08:00	2027-01-11T03:30:00-08:00
placed	web-1	firmware	2027-01-13T02:00:00-08:00	2027-01-13T05:00:00-08:00
unplaced	db-2	firmware	blackout	wherever a window has room, it would overlap a blackout (kernel can't end before 2027-01-24T02:30:00+05:30)
unplaced	web-2	firmware	window	no window that's left has room for it (kernel can't end before 2027-01-12T04:30:00Z)
rollout: 2 of 4 hosts couldn't be placed
```

Two of these hosts get both waves. The other two get neither, so that nobody leaves them half patched.

### The input
Every field but `limits`, `groups` and `done` is required, and an unknown one is refused. So is a key that's repeated, and half of a surrogate pair, such as `\udce9`, in any key or string.

| Field | What it holds |
|-|-|
| `start`, `deadline` | These are RFC 3339 times on a whole minute. No wave begins before the start or ends after the deadline. |
| `gap` | This is the least time from one wave's end to the next one's start on a host, such as `90m`, `36h` or `2d`. |
| `waves` | Each wave has a `name` and a `duration`. Every host gets them in this order. |
| `blackouts` | Each team has a list of dates, which may be empty. A range such as `2027-01-29..2027-02-02` includes both ends. |
| `hosts` | Each host has a `name`, a `team`, a UTC `offset` (`+05:30`, `-08:00` or `Z`) and its weekly `windows`. |

A window is written as `Sat 22:00-04:00`, which closes on Sunday, or as `Mon-Fri 02:00-05:00` or `Sat-Sun 00:00-24:00`. With a range of days, it opens on each of them, so `Sat-Sun 22:00-04:00` is two nights, and ends on Monday morning. Windows that touch or overlap count as one.

Windows and blackout dates go by the host's own clock. **Its offset is fixed, so there's no daylight saving time.** A Berlin host with `+01:00` and `Sat 02:00-04:00` may be patched until 05:00 by its real clock in April, with no warning.

### The plan
Columns are separated by tabs, and times are the host's own. A `placed` row has the host, the wave, its start and its end. An unplaced host has just one row, after all the others. It names the wave that didn't fit, and the first of these rules that left it no start:

1. `deadline`: it would end too late, even if it began at the start or right after the wave before, which may be under way.
2. `gap`: it would end too late once the gap has passed.
3. `window`: from then until the deadline, no window has room for it.
4. `blackout`: wherever a window has room, it would overlap a blackout.

The exit code is 0 if every host is placed, and 1 if any isn't, in which case their count goes to standard error. It's 2 for input that can't be used. It's 3 if the plan is incomplete, because output was lost or the file changed while the plan was being printed, and 141 if the output's reader goes away, as `head` does.

## Limit how many hosts are down at once
A host is down from a wave's start until its end. Give each group a limit in `limits`, and list each host's `groups`. In [examples/limits.json](examples/limits.json), three databases take turns:

```json
{
  "start": "2027-01-11T00:00:00Z",
  "deadline": "2027-02-01T00:00:00Z",
  "gap": "36h",
  "waves": [{"name": "kernel", "duration": "90m"}, {"name": "firmware", "duration": "3h"}],
  "blackouts": {"ops": []},
  "limits": {"db": 1},
  "hosts": [
    {"name": "db-1", "team": "ops", "offset": "Z", "windows": ["Sat 22:00-04:00"], "groups": ["db"]},
    {"name": "db-2", "team": "ops", "offset": "Z", "windows": ["Sat 22:00-04:00"], "groups": ["db"]},
    {"name": "db-3", "team": "ops", "offset": "Z", "windows": ["Sat 22:00-04:00"], "groups": ["db"]}
  ]
}
```

    tmp/rollout examples/limits.json

```
placed	db-1	kernel	2027-01-16T22:00:00Z	2027-01-16T23:30:00Z
placed	db-1	firmware	2027-01-23T22:00:00Z	2027-01-24T01:00:00Z
placed	db-2	kernel	2027-01-16T23:30:00Z	2027-01-17T01:00:00Z
placed	db-2	firmware	2027-01-24T01:00:00Z	2027-01-24T04:00:00Z
placed	db-3	kernel	2027-01-17T01:00:00Z	2027-01-17T02:30:00Z
placed	db-3	firmware	2027-01-30T22:00:00Z	2027-01-31T01:00:00Z
```

A limit may also be a percentage, such as `"25%"`. That's a share of all the group's hosts, whether they're placed or not and however many waves they have left. It's rounded down, but is at least one host.

Hosts are planned one at a time, each around those before it, so list the most urgent first. An earlier host never moves, so another order may place more of them. An unplaced host takes up no room in its groups, but for a wave that's under way.

A host that would fit without its groups, but doesn't with them, gets the rule `limit`, with a reason such as `too many hosts of db would be down at once`. The host is tried with its first group, then its first two, and so on. The row has the group that was added when it stopped fitting, and the wave that had no start in that try.

## Plan again
To plan again, move `start` to the present, and give each host that has been patched a `done`, with the last wave that it has had and when that ended. If the wave is still under way, give the time that it will end, which may be after the start by up to the wave's duration.

In [examples/again.json](examples/again.json), the rollout above is running 20 minutes late. At midnight db-1 has had its first wave, and db-2 is in the middle of its own, so db-3 has to wait for it:

```json
{
  "start": "2027-01-17T00:00:00Z",
  "deadline": "2027-02-01T00:00:00Z",
  "gap": "36h",
  "waves": [{"name": "kernel", "duration": "90m"}, {"name": "firmware", "duration": "3h"}],
  "blackouts": {"ops": []},
  "limits": {"db": 1},
  "hosts": [
    {"name": "db-1", "team": "ops", "offset": "Z", "windows": ["Sat 22:00-04:00"], "groups": ["db"],
      "done": {"wave": "kernel", "ended": "2027-01-16T23:50:00Z"}},
    {"name": "db-2", "team": "ops", "offset": "Z", "windows": ["Sat 22:00-04:00"], "groups": ["db"],
      "done": {"wave": "kernel", "ended": "2027-01-17T01:20:00Z"}},
    {"name": "db-3", "team": "ops", "offset": "Z", "windows": ["Sat 22:00-04:00"], "groups": ["db"]}
  ]
}
```

    tmp/rollout examples/again.json

```
done	db-1	kernel	-	2027-01-16T23:50:00Z
placed	db-1	firmware	2027-01-23T22:00:00Z	2027-01-24T01:00:00Z
done	db-2	kernel	-	2027-01-17T01:20:00Z
placed	db-2	firmware	2027-01-24T01:00:00Z	2027-01-24T04:00:00Z
placed	db-3	kernel	2027-01-17T01:20:00Z	2027-01-17T02:50:00Z
placed	db-3	firmware	2027-01-30T22:00:00Z	2027-01-31T01:00:00Z
```

Only the waves after the one that's done are planned, and the first of them still waits for the gap after `ended`. A placed host's `done` row comes just before its others. A host that has had every wave gets only that row, and counts as placed.

A host with a wave under way is down in all its groups from the start until `ended`, wherever it's listed and even if it's unplaced. Such waves may put a group over its limit, and the group's other waves then wait until there's room.

## What's proved
The proofs are about choosing the times, and hold for every host and rollout. Reading the input and printing the rows are for the most part only tested.

Leaving groups aside, these are proved:
- Jumping to the next window gives the same start as trying every minute in order, or blames the same rule.
- Every minute of a planned wave is inside one of its host's windows, by its fixed offset, and outside all its blackouts.
- A host's blackouts are looked up by the exact name of its team.
- Successive waves are at least the gap apart, even if the earlier one is `done`. Those that are planned lie between the start and the deadline.
- A placed host has one start for each wave after the one that's `done`, and none for that one or any before it.
- A `done` that's accepted stands for the wave with exactly that name, and the time that's read for its `ended` is after the start by no more than that wave's duration.
- If there's any way to fit a host's waves, they're all placed, and no valid plan starts any of them earlier.
- An unplaced host's rule is the first of the four that blocks its wave.

With limits, these are proved too, for any host and any waves that its groups already have:
- No planned wave takes a group over its limit. A group counts the waves under way on its own hosts and the planned waves of those that are placed, and no others.
- Each wave keeps the rules above, and starts at the first minute at which it can and all the host's groups have room until it ends.
- If there's any way to fit a host's waves around the hosts before it, they're all placed.
- A host that wouldn't fit without its groups gets the answer that it would have had without them. Any other unplaced host fits with the groups that it lists before the one that's blamed, and the wave that's named has no start once that one is added.
- A percentage is rounded down, but to no less than one host.

It's also proved that finding a host's answer always ends, and never crashes unless memory runs out. That doesn't cover reading the host, preparing its team's blackouts, counting its waves in its groups or printing its rows.

### What's only tested
- It's only tested that the JSON is read as it's written, with its dates, windows, limits, groups and `done`, and that mistakes are refused.
- It's only tested that each group's hosts are counted, and that each host is planned in its turn, with its own team, windows, offset and `done`, and its own groups and their limits.
- It's only tested that the rows say what was planned, and that the program's cores never wait for each other forever.
- It isn't proved from input to output that every host is in the answer once, or that a plan comes from one version of a file that's being rewritten. Both are tested. When the program reads a file in pieces, as it does for most rollouts with no `limits` or `done`, it also checks on every run that the pieces haven't changed and that the hosts add up. That count wouldn't catch a host that it always skips.
- How long a plan takes isn't proved.

The tests compare whole plans with a separate model that looks at every minute, with and without limits and `done`. They also plan fleets of 100,000 hosts, count how many are down at once, and plan them again from halfway.

## Speed
These times are for 12 waves, on four cores. A rollout with `limits` or `done` is read whole and planned on one core, so it takes more time and memory.

| Rollout | Time | Memory |
|-|-:|-:|
| A million hosts, for a year | 0.25 s | 10 MB |
| 100,000 hosts with `done` | 0.5 s | 110 MB |
| 100,000 hosts with limits | 0.9 s | 140 MB |
| The same, where sites of 10,000 fill all their windows for a year | 1.3 s | 650 MB |
| A million hosts with limits | 9 s | 1.2 GB |

Some rollouts stay slow when a large group fills its windows. These times are for 100,000 hosts in sites of 10,000, with a limit of 1 and a deadline in 2099:
- The worst is a site whose hosts have many different lists of windows or offsets, which all fall in the same few hours. It takes 9 s with 1,000 lists, and 90 s if nearly every host has its own. Even a year can take 26 s.
- It takes 6 s if 1,000 teams have some 1,900 blackouts each, which hold the only room that's left.
- It takes 5 to 10 s if each host is also in three more large groups, chosen at random.

[bench/README.md](bench/README.md) has more times, and says how to repeat them. [NOTES.md](NOTES.md) has the finer rules, and [AGENTS.md](AGENTS.md) is a programmer's guide to the code.
