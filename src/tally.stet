// Counts how many hosts are down at each minute. It keeps only the minutes at which that changes.
import ./spans { Minute, Span, Spans, covers }

// This many are down from this minute until the next step's. None are before the first step.
type Step { from: Minute, down: Size }

// An outage is one wave on one host.
pub spec fn down_at(outages: [Span], minute: Int) -> Int {
  outages.count(outage => outage.from <= minute < outage.until)
}

pub type Tally {
  steps: List<Step> = [],
  pub readonly outages: ProofOnly<List<Span>> = proof_only([]),
}
  claim are_in_order(@steps) and are_counts_of(@steps, @outages)

spec fn are_in_order(steps: [Step]) -> Bool {
  every later in 0..steps.size {
    every earlier in 0..later { steps[earlier].from < steps[later].from }
  }
}

// This many of the steps have begun by this minute.
spec fn have_begun(steps: [Step], count: Int, minute: Int) -> Bool {
  0 <= count <= steps.size
    and (count == 0 or steps[count - 1].from <= minute)
    and (count == steps.size or minute < steps[count].from)
}

spec fn are_counts_of(steps: [Step], outages: [Span]) -> Bool {
  every count in 0..steps.size + 1 {
    every minute: Int {
      if have_begun(steps, count, minute) {
        down_at(outages, minute) == if count == 0 { 0 } else { Int(steps[count - 1].down) }
      }
    }
  }
}

pub fn Tally.new() -> Tally {
  claim result.outages.is_empty()

  Tally {}
}

// Counts one more host as down for this span, and adds the minutes that reach the limit to `full`.
pub fn Tally.add(edit self, outage: Span, limit: Size, edit full: Spans) {
  claim @outages == old @outages + [outage]
  claim every minute: Int {
    covers(full.items, minute)
      == (covers(old full.items, minute)
        or (outage.from <= minute < outage.until and down_at(@outages, minute) == limit))
  }

  first = cut(edit @steps, outage.from, @outages)
  after = cut(edit @steps, outage.until, @outages)
  spec before = @steps
  prove first < after and before[first].from == outage.from
  for at in first..after {
    // The outage is counted up to this step, and `full` has the minutes that it has filled.
    invariant every k in 0..before.size {
      @steps[k].from == before[k].from
        and @steps[k].down == before[k].down + if first <= k < at { 1 } else { 0 }
    }

    invariant every minute: Int {
      covers(full.items, minute)
        == (covers(old full.items, minute)
          or (outage.from <= minute < before[at].from and down_at(@outages, minute) + 1 == limit))
    }

    @steps[at].down += 1
    if @steps[at].down == limit {
      full.add(Span { from: @steps[at].from, until: @steps[at + 1].from })
    }
  }

  @outages = proof_only(@outages + [outage])
}

// Returns the step that begins at this minute, which is added if there's none. No count changes.
fn cut(edit steps: List<Step>, minute: Minute, outages: ProofOnly<List<Span>>) -> Size {
  proved require are_in_order(steps), are_counts_of(steps, outages)
  claim are_in_order(steps) and are_counts_of(steps, outages)
  claim result < steps.size and steps[result].from == minute
  claim every at, step in old steps {
    if step.from < minute { at < result and steps[at] == step }
  }

  at = steps.partition_point(step => step.from < minute)
  if at == steps.size or steps[at].from != minute {
    steps.insert(at, Step { from: minute, down: if at == 0 { 0 } else { steps[at - 1].down } })
  }

  at
}
