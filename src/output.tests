// That every host is in the answer once, where that rests on the cores. These fleets fill several
// cohorts, pieces, writes and blocks.
import sim
import tasks
import ./fleet { Sizes }
import ./input
import ./printed { Output, Printed }
import ./quick
import ./report

// A rare host has an escape or nine windows, and so goes to the plain reader and planner.
type Kind = placed | unplaced | escaped | escaped_and_unplaced | nine_windows

fn host_json(name: Str, number: Size, kind: Kind) -> Text {
  windows = match kind {
    :placed | :escaped => "\"Mon-Sun 0{number % 9}:00-12:00\""
    :unplaced | :escaped_and_unplaced => ""
    :nine_windows => List.filled_by(9, hour => "\"Tue 0{hour}:00-0{hour}:45\"").join(",")
  }

  letter = if kind is :escaped | :escaped_and_unplaced { `\u0074` } else { "t" }
  "\{\"name\":\"{name}\",\"team\":\"{letter}{number % 2}\",\"offset\":\"+0{number % 7}:00\",\"windows\":[{windows}]}"
}

data Sample { text: Text, names: List<Text>, plain_rows: Text, unplaced: Size }

fn sample_of(kinds: [Kind], name_size: Size) -> Sample {
  names = List.filled_by(kinds.size, number => "{number}-".pad_end(name_size, 'x'))
  hosts = List.filled_by(kinds.size, number => host_json(names[number], number, kinds[number]))
  text = """
    \{"start": "2027-01-11T00:00:00Z", "deadline": "2027-02-01T00:00:00Z", "gap": "1h",
     "waves": [\{"name": "kernel", "duration": "30m"}],
     "blackouts": \{"t0": [], "t1": ["2027-01-11..2027-01-12"]}, "hosts": [{hosts.join(",")}]}
    """

  given = input.parse(text)
  var rows = List<u8>()
  unplaced = report.write_plan(given, more => rows.extend(more))
  Sample { text, names, plain_rows: rows.utf8_lossy(), unplaced }
}

// A slow write lets the other cores get as far ahead as they may.
fn write_slowly(rows: [u8]) {
  _ = tasks.sleep(1ms * (rows.size % 3))
  Printed.add(rows)
}

fn expect_every_host_once(sample: Sample, sizes: Sizes, core_count: Size) {
  source = Source.memory(sample.text.bytes)
  checked = fleet.check(source, sizes)
  with Printed = Output() {
    unplaced = write_plan(source, checked, core_count, rows => write_slowly(rows), polls: 2)
    printed = Printed.text()
    names = printed.lines().map(row => "{row.split('\t').get(1) else ""}")
    expect names.sorted() == sample.names.sorted()
    expect printed == sample.plain_rows and unplaced == sample.unplaced
  }
}

test "every host is in the answer once, in any mix of kinds" (kinds: List<Kind>) {
  sizes = Sizes { rows_per_piece: sim.one_of([1, 400, 100_000]) }
  expect_every_host_once(sample_of(kinds, 0), sizes, 1 + Sim.below(4))
}

test "no host is lost where a cohort is full, even if a rare one comes next" {
  count =
    each(quick.cohort_size - 1, quick.cohort_size, quick.cohort_size + 1, 2 * quick.cohort_size)
  usual = List.filled_by(count, number => if number % 5 == 2 { Kind.unplaced } else { :placed })
  after = each(Kind.placed, :escaped)
  expect_every_host_once(sample_of(usual + [after, :unplaced], 0), Sizes {}, 1)
}

test "rows that fill several writes and blocks stay in order, however the cores are scheduled" {
  set_time_limit(120s)
  sample = sample_of(List.filled_by(20, number => Kind.all[number % 5]), block_bytes / 2 - 100)
  expect_every_host_once(sample, Sizes {}, 1)
  simulate(only: [], () => expect_every_host_once(sample, Sizes {}, 3))
}

// This is short, so it's tried in many more orders than the one above.
test "a few hosts are each printed once, however the cores are scheduled" {
  sample = sample_of([:unplaced, :placed, :escaped, :unplaced, :placed], 0)
  simulate(only: [], () => expect_every_host_once(sample, Sizes { rows_per_piece: 1 }, 3))
}
