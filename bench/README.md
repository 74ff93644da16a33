# Times
This page has the full measurements behind the README's section on speed. Run its commands from the project's top, after `stet build -o tmp/rollout`.

## The quick path
A file with no `limits` or `done` is read twice, in pieces and on all cores: once to check it, and once to print the plan. Between the two, nothing is kept of a host but four bytes for its name. These times are for a year's rollout of 12 waves, on four cores, with the plan written to a file:

    stet build bench/fleet.stet -o tmp/fleet
    tmp/fleet 1000000 > tmp/fleet.json
    tmp/rollout tmp/fleet.json > tmp/plan

| Input | Time | Memory |
|-|-:|-:|
| The example's four hosts | 0.6 ms | 2.5 MB |
| 50,000 hosts | 18 ms | 6 MB |
| A million hosts (141 MB, and a plan of 1 GB) | 0.2 to 0.25 s | 10 MB |
| The same on one core | 0.66 s | 8 MB |
| The same from a pipe, which has to be kept whole | 0.34 s | 150 MB |
| The same with an escape in every host | 0.8 s | 10 MB |
| The same with a mistake, which the plain reader then describes | 1.1 s | 720 MB |

For the million, about three quarters of the time is the kernel writing the plan. The cores take turns to write, so if other work keeps some busy, set `STET_CORES` to the number that are free.

## Limits
A rollout with `limits` is read whole, and planned on one core. `tmp/fleet 100000 25%` puts each host in a service of ten, with a limit of 1, and a site of 10,000, with the limit that's given:

| Input | Time | Memory |
|-|-:|-:|
| 100,000 hosts, and 25% of a site | 0.9 s | 140 MB |
| The same with 10 of a site, which leaves most unplaced | 1 s | 130 MB |
| A million hosts, and 25% of a site | 9 s | 1.2 GB |

## Full sites
When a group of 50 or more hosts fills its windows, those with the same windows and offset share what they've ruled out. These times are for 100,000 hosts in such services and sites, with 12 waves of up to an hour:

| Input | Time | Memory |
|-|-:|-:|
| A half-hour window every hour, and 2 of a site, for a year | 1.3 s | 650 MB |
| The same with 15 of a site, and a gap of `1d` | 1.4 s | 650 MB |
| The same with 2 of a site, which mixes 5 offsets, 5 teams and 5 lists of windows | 1.5 s | 430 MB |
| One window a night, and 1 of a site, until 2099 | 0.4 s | 130 MB |
| The same, mixing 5 offsets, 5 teams and 5 lists of windows | 1.1 s | 170 MB |
| A window every hour, and 1 of a site until 2099, with waves that leave a scrap of each unused | 3.4 s | 670 MB |

**A site stays slow if its hosts have many different lists of windows or offsets, which all fall in the same few hours and fill them.** Each list and offset still looks once at every window that's full:

| Input | Time |
|-|-:|
| 100 lists within the same hour of each night, and 1 of a site, until 2099 | 2 s |
| The same with 1,000 lists | 9 s |
| The same where nearly every host has its own | 90 s |
| Each host has its own 20 of the 24 half-hour windows, and 2 of a site, for a year | 26 s |

To a lesser degree, so do many teams whose blackouts hold the only room that's left, and many different sets of large groups. With nightly windows, a limit of 1 and a deadline in 2099, 1,000 teams of some 1,900 blackouts each take 6 s. Putting each host in three more groups of 10,000 at random, all with that limit, takes 5 s, or 10 s with a window every hour.

## Planning again
A rollout in which any host has `done` is also read whole, and planned on one core. With the first wave done on every host:

| Input | Time | Memory |
|-|-:|-:|
| 100,000 hosts | 0.5 s | 110 MB |
| The same with 25% of a site | 1 s | 175 MB |
| A million hosts | 5 s | 1 GB |
| Five million hosts, which is near the size limit | 24 s | 5 GB |

## Jumping against scanning
To time one search of the plain planner against the per-minute scan:

    stet build bench/main.stet -o tmp/bench
    tmp/bench

| A search with a year to its deadline | Scanning | Jumping |
|-|-:|-:|
| Nightly windows, after a freeze of nine months | 10 ms | 23 ns |
| A weekly window, blacked out 50 weeks running | 1.6 ms | 1.5 µs |
| A wave that's longer than every window | 14 ms | 81 ns |
