# Notes

## Open questions about the spec
None.

## Rules that must always hold
1. Jumping to the next window start gives the same placement as trying every minute in order, with or without groups.
2. No wave runs outside its host's windows.
3. No wave overlaps a blackout of its host's team.
4. Successive waves on a host are at least the gap apart, even if the earlier one is `done`. All that are planned lie between the start and the deadline.
5. A host is left unplaced only if there's no way to fit its waves around those under way and those of the hosts placed before it, and is reported with the first rule that blocked it.
6. Every host is in the answer once, either as unplaced or with one start for each wave that it has left. A wave that it has had is never planned again.
7. A plan comes from one version of the input, even if the file is rewritten during the run.
8. No planned wave ever takes a group over its limit, counting the waves under way. Those alone may put it over.

## Other rules
### Placing waves
- The rollout's first wave doesn't wait for the gap.
- Hosts compete only within a group, so any number with no groups may be patched at once, and one host may start its second wave before another has had its first.
- A host may take a free time that's earlier than those of the hosts listed before it.
- A group's hosts are counted as down by the real moment, whatever their offsets. One may start in the minute that another ends.
- A host with no windows is accepted. It's unplaced, unless it has had every wave.

### The plan
- Only the wave that didn't fit is looked at for the rule that blocked it. So if a blackout delays one wave until there's no time for the next, the rule is `gap` or `deadline`.
- An unplaced host's row says when the wave before could end, unless that wave is `done`.
- The placed hosts follow the order of the input, and so do the unplaced ones.
- A time whose local date would be outside the years 0 to 9999 is printed in UTC.

### The input
- The deadline has to be after the start, and there has to be a wave. A wave takes at least a minute, and the gap may be `0m`.
- A window that opens and closes at the same time is refused, since it could mean no time or a whole day.
- A range of days may cross the weekend, as `Fri-Mon` does, and days' names may be in any case. `Mon-Mon` is just Monday.
- A limit is a whole number from 1 up, however large, or a whole percentage from `"1%"` to `"100%"`. The number is written in plain digits, so `2.0`, `2e0` and `"2"` are refused.
- A group may have no hosts. A host's groups have to be in `limits`, and it can't list one twice.
- The `ended` of a wave that's `done` isn't checked against the deadline, windows or blackouts.
- `limits`, `groups` and `done` may be left out, but can't be `null`.
- Names are compared exactly. Two hosts or two waves can't share one, and theirs and a group's can't be blank or have control characters.
- Only the first mistake is reported, and then no plan is printed. Half of a surrogate pair comes before any other, and is reported with its byte, counted from 0. A whole pair is valid, and so is U+FFFD. A repeated key, however it's escaped, is reported with its place, and before any mistake in a value.
- Input of 1 GiB or more is refused, without reading the rest of it.
- A file over 64 KB may be read again as its plan is printed, so it mustn't be rewritten in place during a run. If a host's text is no longer what was checked, the plan stops with exit code 3, perhaps in the middle of a row, and mustn't be used. Once printing has begun, a change to anything else, such as a new blackout, goes unnoticed, and the plan is that of the file as it was. A file that's replaced by a rename is safe, and so is input from a pipe.
