# Notes

## Open questions about the spec
None.

## Rules that must always hold
1. Jumping to the next window start gives the same placement as trying every minute in order, with or without groups.
2. No wave runs outside its host's windows.
3. No wave overlaps a blackout of its host's team.
4. Successive waves on a host are at least the gap apart, even if the earlier one is `done`. All that are planned lie between the start and the deadline.
5. A host is left unplaced only if there's no way to fit its waves around those under way and those of the hosts placed before it, and is reported with the first rule that blocked it.
6. Every host is in the answer once, either with a start for each wave that it has left or as unplaced.
7. A plan comes from one version of the input, even if the file is rewritten during the run.
8. No planned wave ever takes a group over its limit, counting the waves under way. Those alone may put it over.
9. A rollout without `limits` or `groups` pays nothing for them: it gets the same answer, as fast and in as little memory.
10. A wave that a host has had is never planned for it again, and a placed host gets each of the others once.
11. A rollout without `done` pays nothing for it: it gets the same answer, as fast and in as little memory.

## Other rules
- A wave doesn't wait for the whole fleet. One host may start its second wave before another has had its first.
- The rollout's first wave doesn't wait for the gap.
- A host's `done` names the last wave that it has had, and all before that one are finished too. Its `ended` may be any time up to that wave's duration after the start, and isn't checked against the deadline, windows or blackouts.
- The gap holds after a wave that's `done`: the next starts no earlier than the gap after `ended`.
- A wave whose `ended` is after the start is under way. Its host is down, in all its groups, from the start until `ended`, wherever it's listed and whether it's placed or not. If that puts a group at or over its limit, the group's other waves wait until there's room.
- If the first wave that a host has left doesn't fit, its row doesn't mention the one that's done. The rule is "deadline" if it would end too late even from the start, or from `ended` if that's later, and "gap" if it's only the gap after `ended` that leaves too little time.
- A host that has had every wave counts as placed, even with no windows. It takes up no room in its groups once the last has ended.
- Hosts compete only within a group. Any number of hosts with no groups may be patched at the same time.
- Hosts are planned one at a time, all their waves, in the order of the input. A later host never moves an earlier one, but may take an earlier time that's free.
- A host is down from a wave's start until its end, by the real moment, and not between waves. Another may start in the minute that it ends.
- A host whose later wave doesn't fit is given no start times, so that nobody leaves it half patched. It takes up no room in its groups, but for a wave that's under way.
- The rule that's reported is the first of deadline, gap, window and blackout that leaves the wave no start. Only the wave that didn't fit is looked at, so if a blackout delays one wave until there's no time for the next, the rule is "gap" or "deadline".
- The rule is "limit" just when the host would fit without its groups. The group that's blamed is the last of the fewest of them, in the order that it lists them, with which it doesn't fit.
- A limit is a whole number from 1 up, however large, or a whole percentage from `"1%"` to `"100%"`. A percentage is of all the group's hosts, placed or not and however many waves they have left, rounded down, but is at least one host.
- A limit's number is written in plain digits, so `2.0`, `2e0` and `"2"` are refused. So is `null` for `limits`, `groups` or `done`.
- A group may have no hosts. A host's groups have to be in `limits`, and it can't list one twice.
- Windows that touch or overlap count as one, so a wave may run from one into the next.
- A blackout date starts at the host's own midnight, so one team's blackout begins at different moments on hosts with different offsets.
- A host's offset holds for the whole plan, with no daylight saving time. A Berlin host with `+01:00` and `Sat 02:00-04:00` is patched until 05:00 by its own clock in April, with no warning.
- Rows follow the order of the hosts in the input.
- Names are compared exactly. Two hosts or two waves can't share one, and theirs and a group's can't be blank or have control characters.
- An escape for half of a surrogate pair is refused in any key or string, with its byte, counted from 0. That's reported before any other mistake. A whole pair is valid, and so is U+FFFD.
- The deadline has to be after the start, and there has to be a wave. A wave takes at least a minute, and the gap may be `0m`.
- A window that opens and closes at the same time is refused, since it could mean no time or a whole day.
- A range of days may cross the weekend, as `Fri-Mon` does, and days' names may be in any case. `Mon-Mon` is just Monday.
- A host with no windows is accepted, and listed as unplaced.
- A time whose local date would be outside the years 0 to 9999 is printed in UTC.
- Only the first mistake in the input is reported, and then no plan is printed. A key that's repeated in an object, however it's escaped, is reported with its place, and before any mistake in a value.
- Input of 1 GiB or more is refused, without reading the rest of it.
- The file mustn't be rewritten in place during a run, since one over 64 KB may be read again as its plan is printed. If a host's text is no longer what was checked, the plan stops with exit code 3, perhaps in the middle of a row, and mustn't be used. Once printing has begun, a change to anything else, such as a new blackout, goes unnoticed, and the plan is that of the file as it was. A file that's replaced by a rename is safe, and so is input from a pipe.
