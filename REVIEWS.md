# Reviews

## 2027-01-07, of commit 62020e7
**No bug found.**

### What was tried
- 21,000 random rollouts against a separate model that looks at every minute, with and without `limits` and `done`, from a file and from a pipe. They had offsets up to 23:59 either way, windows that touch or cross the weekend, plans of up to six years, and names that look like JSON. Every row and exit code matched, as did the 16 given cases.
- 54,000 damaged inputs, which both readers accepted or refused alike, with no crash. Every order of the rollout's fields. Odd durations, times, windows, dates, names, limits and values of `done`, and the years 0 and 9999. One repeated name, or one `done`, at random places among 20,000 hosts.
- A file that's cut short, reached through a link, replaced by a rename or has the plan appended to it. The program piped into itself, endless input, a slow reader and a full disk. In 1,000 runs that raced a rewrite of the file, each gave the plan of one whole version, or exit code 2 or 3.
- 7.5 million hosts, just under the size limit, all of which were answered. 100,000 hosts with `done` took 0.5 s, and 1 s with a team each. The slowest 100,000 took 12 s, with each host in five groups that overlap and are nearly full all year.

### For the owner to decide
These do what README.md or NOTES.md says, but could hurt a user.
1. **Summer time moves a wave outside the real window, with no warning.** Take a Berlin host with `+01:00` and `Sat 02:00-04:00`, and a wave of `2h` from 2027-04-01. It's placed at `2027-04-03T02:00:00+01:00`, and so runs until 05:00 by its own clock. Fixed offsets were settled in the request for limits, but most plans of many months cross such a change.
2. **A wave that's still running at the new `start` can't be entered.** With a start of 00:00, an `ended` of 00:30 is refused, as the request for `done` asks. Leaving that wave out plans it again. Giving the start as `ended` shortens the gap, and lets another host of its group go down while it's still down. So the engineer has to pick a start at which no host is down, and a fleet around the world may have none.
3. **A host can be unplaced though the whole fleet would fit.** In a group with a limit of 1, list a host with `Mon-Tue 02:00-03:00` and then one with `Mon 02:00-03:00`, for one wave of `1h` from Monday to Wednesday. The first takes Monday, and the second gets `limit`. The other order would place both, and the row doesn't hint at that.
4. **A freeze can be reported as `gap`.** Take a rollout from 2027-01-11 to 2027-01-20 with two waves of `1h`, a gap of `2d`, nightly windows and a blackout of `2027-01-11..2027-01-18`. The row says "the gap leaves too little time for it", and doesn't mention the blackout. An engineer may shorten the gap when it's the freeze that used up the time.
5. **The gap after `done` is still an open question in NOTES.md.** With a gap of `2d`, a start of 2027-01-11 and an `ended` of `2027-01-10T03:00:00Z`, the next wave waits until `2027-01-12T03:00:00Z`. That agrees with SPEC.md, and is the safer reading.
6. **Rewriting a large file in place can leave part of a plan on standard output,** cut off in the middle of a row. There's a message and exit code 3, but a script that only pipes the plan on would miss both.
