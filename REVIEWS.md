# Reviews

## 2027-01-07, of commit 62020e7
**No bug found.**

### What was tried
- 21,000 random rollouts against a separate model that looks at every minute, with and without `limits` and `done`, from a file and from a pipe. They had offsets up to 23:59 either way, windows that touch or cross the weekend, plans of up to six years, and names that look like JSON. Every row and exit code matched, as did the 16 given cases.
- 54,000 damaged inputs, which both readers accepted or refused alike, with no crash. Every order of the rollout's fields. Odd durations, times, windows, dates, names, limits and values of `done`, and the years 0 and 9999. One repeated name, or one `done`, at random places among 20,000 hosts.
- A file that's cut short, reached through a link, replaced by a rename or has the plan appended to it. The program piped into itself, endless input, a slow reader and a full disk. In 1,000 runs that raced a rewrite of the file, each gave the plan of one whole version, or exit code 2 or 3.
- 7.5 million hosts, just under the size limit, all of which were answered. 100,000 hosts with `done` took 0.5 s, and 1 s with a team each. The slowest 100,000 took 12 s, with each host in five groups that overlap and are nearly full all year.

### For the owner to decide
These do what README.md or NOTES.md says, but could hurt a user.
1. **Summer time moves a wave outside the real window, with no warning.** Take a Berlin host with `+01:00` and `Sat 02:00-04:00`, and a wave of `2h` from 2027-04-01. It's placed at `2027-04-03T02:00:00+01:00`, and so runs until 05:00 by its own clock. Fixed offsets were settled in the request for limits, but most plans of many months cross such a change.
2. **A wave that's still running at the new `start` can't be entered.** With a start of 00:00, an `ended` of 00:30 is refused, as the request for `done` asks. Leaving that wave out plans it again. Giving the start as `ended` shortens the gap, and lets another host of its group go down while it's still down. So the engineer has to pick a start at which no host is down, and a fleet around the world may have none.
3. **A host can be unplaced though the whole fleet would fit.** In a group with a limit of 1, list a host with `Mon-Tue 02:00-03:00` and then one with `Mon 02:00-03:00`, for one wave of `1h` from Monday to Wednesday. The first takes Monday, and the second gets `limit`. The other order would place both, and the row doesn't hint at that.
4. **A freeze can be reported as `gap`.** Take a rollout from 2027-01-11 to 2027-01-20 with two waves of `1h`, a gap of `2d`, nightly windows and a blackout of `2027-01-11..2027-01-18`. The row says "the gap leaves too little time for it", and doesn't mention the blackout. An engineer may shorten the gap when it's the freeze that used up the time.
5. **The gap after `done` is still an open question in NOTES.md.** With a gap of `2d`, a start of 2027-01-11 and an `ended` of `2027-01-10T03:00:00Z`, the next wave waits until `2027-01-12T03:00:00Z`. That agrees with SPEC.md, and is the safer reading.
6. **Rewriting a large file in place can leave part of a plan on standard output,** cut off in the middle of a row. There's a message and exit code 3, but a script that only pipes the plan on would miss both.

## 2027-01-07, of commit 41922c3
**One bug found, which is about speed.** No wave was placed wrongly.

### The bug: a plan takes minutes once a site's windows fill up
The input is a year's 12 waves on 100,000 hosts, each in a service of ten and a site of 10,000. Every host is open for the first half of each hour. This Python prints it:

```python
import json
n = 100_000
print(json.dumps({
  "start": "2027-01-11T00:00:00Z", "deadline": "2028-01-11T00:00:00Z", "gap": "7d",
  "waves": [{"name": f"w{i}", "duration": "30m"} for i in range(12)], "blackouts": {"t": []},
  "limits": {f"s{i}": 1 for i in range(n // 10)} | {f"site{i}": 2 for i in range(10)},
  "hosts": [{"name": f"h{i}", "team": "t", "offset": "Z", "groups": [f"s{i // 10}", f"site{i // 10_000}"],
             "windows": [f"Mon-Sun {h:02}:00-{h:02}:30" for h in range(24)]} for i in range(n)]}))
```

**The right answer** is the plan within a few seconds. The request for limits (commit 6431bed) says "a few seconds at most" for just this size, and SPEC.md says "at once". A short Python program, written for this one input, printed the same bytes in 2 s.

**The program took 65 s.** With the same hours in one window, `Mon-Sun 00:00-12:00`, it took 2 s. Similar inputs were slow too:

| Changes to that input | Time |
|-|-:|
| A site's limit is 1, and the gap is `1d` | 77 s |
| A site's limit is 15, and the gap is `1d`, so every host is placed | 36 s |
| A site's limit is 1, the one window is `Mon-Sun 02:00-03:00`, and the deadline is 2099-01-01 | 153 s |

The last is what an engineer gets who moves the deadline far out to see how long a tight limit would take. With a far deadline, twice the hosts in a site take four times as long: with nightly windows and a limit of 1, 5,000 took 8 s, 10,000 took 32 s and 20,000 took 136 s.

README.md warns that full windows are slow, but its worst figure for a year is 8 s, and for decades "half a minute or more". I count this as a bug because the request makes no such exception.

### What else was tried
- 3,000 rollouts whose plans from the quick path, on one to eight cores, matched the plain path's byte for byte. They had up to 8,000 hosts or 700 waves, names of up to 200,000 characters, long stretches of spaces, shuffled fields, and sizes at the edges of the quick path's tables.
- 160 fleets of 100,000 hosts with a year's deadline, one or two windows and up to three groups a host, of which the slowest took 6 s. 100,000 waves, 168 windows a host and a freeze until 9999 each took under a second.
- On both paths: input that's partly read already, a byte-order mark, CRLF, UTF-16, the same document twice, closed and non-blocking streams, a socket, a terminal, a limit on file size, signals, and a reader or writer that pauses for two minutes.
- 4,500 runs that raced a rewrite of the file, two thirds of them with `limits` or `done`. Each gave the plan of one whole version, or exit code 2 or 3.

### For the owner to decide
The six above still stand. These could also hurt a user.
1. **`Sat-Sun 22:00-04:00` is two nights, and ends on Monday morning.** An engineer may mean Saturday 22:00 until Sunday 04:00. With two waves of `5h`, the second is placed from Sunday 22:00 until Monday 03:00, with no warning. README.md has no example of a range of days that crosses midnight.
2. **A repeated key can't be found from the message.** With `team` twice in one of 50,000 hosts, or one team twice in `blackouts`, it's just "the input has a duplicate key in an object". NOTES.md says so, but merging two teams' files could well cause it.
3. **A limit that no host uses gives no warning.** With `"limits": {"db": 1}` and `groups` left off every host, they all go down in the same minute, and the exit code is 0. The request allows a group with no hosts.
4. **Half of a surrogate pair in a name is read as U+FFFD.** Python writes such escapes for bytes that aren't UTF-8. A host `"a\udce9"` is printed under another name, and a team `"caf\udce9"` that isn't listed gets the blackouts of `"caf\udce8"`. NOTES.md says that names are compared exactly, but these aren't valid text, and should be rare.
