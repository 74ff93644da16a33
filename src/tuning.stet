// When a search for room in a group uses the dead ends. This only affects the speed, and no plan.
//
// Most searches end within a few jumps, which is less than the dead ends cost to look up. But once
// a site fills up, a search makes a jump for each window that's full. So it counts its jumps, and
// spends about as much on the dead ends as it has on those:
//
// 1. One jump passes at most about `most_spans_per_skip` spans of a group's full time. So a search
//    that's slow always makes many jumps, even on a host that never closes.
// 2. After `few_jumps`, the search looks at the dead ends. It looks again each time that the count
//    doubles, in case it's held up by something that they leave out.
// 3. They leave out any group of fewer than `large_group` hosts.
// 4. A team's record skips the most, but `blackouts_per_jump` says when it's worth finding. Until
//    then, the search uses its groups' records.

// A group can have a great many scraps of room that are too short for a wave.
pub const most_spans_per_skip = 2000

// The counts at which a search looks are the powers of two from this one up.
const few_jumps = 16

// A smaller group, such as a service, can't fill many windows, and without it, hosts that differ
// only in that group share what they find.
pub const large_group = 50

// Finding a team's record means hashing its blackouts, and this many cost about as much as a jump.
const blackouts_per_jump = 16

// The two kinds of record in dead_ends.stet.
pub type Record = by_group | by_team

// Which record a search looks at after this many jumps, if any.
pub inline fn record_to_use(jumps: Size, blackout_count: Size) -> Record? {
  if jumps < few_jumps or not jumps.is_power_of_two() { return none }
  if blackout_count > jumps * blackouts_per_jump { :by_group } else { :by_team }
}

test record_to_use {
  8, 0    => none
  15, 0   => none
  16, 0   => :by_team
  17, 0   => none
  48, 0   => none
  16, 256 => :by_team
  16, 257 => :by_group
  32, 257 => :by_team
}
