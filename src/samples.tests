// Calendars that several modules' tests use.
import ./calendar { Calendar }
import ./spans { Minute, Span, Spans }
import ./week { Week, Window }

pub const hour = 60
pub const day = 24 * hour

// Takes each window as (opens, length), and each blackout as (from, until).
pub fn calendar_of(windows: [(Minute, Minute)], blackouts: [(Minute, Minute)] = []) -> Calendar {
  Calendar {
    week: Week.of(windows.map(((opens, length)) => Window { opens, length })),
    blackouts: Frozen.of(Spans.of(blackouts.map(((from, until)) => Span { from, until }))),
  }
}
