// Counts how many hosts are down at each minute. It keeps only the minutes at which that changes.
import ./spans { Minute, Span, Spans }

// This many are down from this minute until the next step's. None are before the first step.
type Step { from: Minute, down: Size }

pub type Tally { steps: List<Step> = [] }

pub fn Tally.new() -> Tally { Tally {} }

// Counts one more host as down for this span, and adds the minutes that reach the limit to `full`.
pub fn Tally.add(edit self, outage: Span, limit: Size, edit full: Spans) {
  first = cut(edit @steps, outage.from)
  after = cut(edit @steps, outage.until)
  for at in first..after {
    @steps[at].down += 1
    if @steps[at].down == limit {
      full.add(Span { from: @steps[at].from, until: @steps[at + 1].from })
    }
  }
}

// Returns the step that begins at this minute, which is added if there's none. No count changes.
fn cut(edit steps: List<Step>, minute: Minute) -> Size {
  at = steps.partition_point(step => step.from < minute)
  if at == steps.size or steps[at].from != minute {
    steps.insert(at, Step { from: minute, down: if at == 0 { 0 } else { steps[at - 1].down } })
  }

  at
}
