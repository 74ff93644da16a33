# Notes

## Open questions about the spec
- **Does a wave wait for the whole fleet?** The spec says that a wave may not start until some hours after the previous one ends, and that waves are separated "on a host". Each host is planned alone, so one may start its second wave before another has had its first.
- **Which rule is "the first rule that blocked it"?** The rules are applied in the order deadline, gap, window, blackout, and the one reported is the first that leaves the wave no start. The other reading, the rule broken at the first minute tried, would say "window" for nearly every host. Only the wave that didn't fit is looked at, so if a blackout delays one wave until there's no time for the next, the rule is "gap" or "deadline", and the blackout isn't mentioned.
- **Does a host keep the waves that fit, if a later one doesn't?** No. It's listed as unplaced and given no start times, so that nobody leaves it half patched by following the plan.
- **May a wave run from one window into another that touches it?** Yes. Windows that touch or overlap count as one, since the host is open for the whole time.
- **Whose midnight starts a blackout date?** The host's own. So one team's blackout begins at different moments on hosts with different offsets.
- **What about daylight saving time?** The spec gives each host one offset, so it holds for the whole plan. Where clocks change during a plan, windows and blackouts after the change are off by that hour. A Berlin host with `+01:00` and `Sat 02:00-04:00` is patched until 05:00 by its own clock in April, with no warning. The alternative is to take a zone's name in place of an offset.
- **May the file be rewritten during a run?** Not in place. To save memory, a file over 64 KB is read again as its plan is printed. If a host's text is no longer what was checked, the plan stops with exit code 3, perhaps in the middle of a row, and mustn't be used. Once printing has begun, a change to anything else, such as a new blackout, goes unnoticed, and the plan is that of the file as it was. A file that's replaced by a rename is safe, and so is input from a pipe.

## Rules that must always hold
1. Jumping to the next window start gives the same placement as trying every minute in order.
2. No wave runs outside its host's windows.
3. No wave overlaps a blackout of its host's team.
4. Successive waves on a host are at least the gap apart, and all lie between the start and the deadline.
5. A host is left unplaced only if there's no way to fit its waves, and is reported with the first rule that blocked it.
6. Every host is in the answer once, either with a start for each wave or as unplaced.
7. A plan comes from one version of the input, even if the file is rewritten during the run.

## Other rules
- The first wave doesn't wait for the gap.
- Hosts don't compete: any number of them may be patched at the same time.
- Rows follow the order of the hosts in the input.
- Names are compared exactly. Two hosts or two waves can't share one, and theirs can't be blank or have control characters.
- The deadline has to be after the start, and there has to be a wave. A wave takes at least a minute, and the gap may be `0m`.
- A window that opens and closes at the same time is refused, since it could mean no time or a whole day.
- A range of days may cross the weekend, as `Fri-Mon` does, and days' names may be in any case. `Mon-Mon` is just Monday.
- A host with no windows is accepted, and listed as unplaced.
- A time whose local date would be outside the years 0 to 9999 is printed in UTC.
- Only the first mistake in the input is reported, and then no plan is printed. A key that's repeated in an object is reported without its name or place.
- Input of 1 GiB or more is refused, without reading the rest of it.
