import random

// Names that look like the JSON around them.
const hosts = ` {"name": "}, {", "team": "hosts"}, { "n\u0061me": "{\"name\\"},{"\u006eame": "]"} `

const fields: [Str; 6] = [
  `"start": "2027-01-11T00:00:00Z"`,
  `"deadline" : "2027-02-01T00:00:00Z"`,
  `"gap":"1h"`,
  `"waves": [{"name": "hosts", "duration": "1m"}, {"name": "\"], \\", "duration": "1m"}]`,
  `"blackouts": {"hosts": ["2027-01-16", "2027-01-18"], "\\\",[": []}`,
  "\"hosts\" :\n[{hosts}] ",
]

test "the list is found wherever it is among the fields" (seed: u64, first_look: u8) {
  var shuffled = fields, rng = random.new(seed)
  rng.shuffle(edit shuffled)
  text = "\{{shuffled.map(field => "{field}").join(",")}}\n"
  found = Outline.of(:memory(text.bytes), Int(first_look) + 1)
  expect text.bytes[found.from..found.until] == hosts.bytes
  expect found.rest.rollout.waves.size == 2 and found.rest.blackouts.size == 2
}

test "there's no outline if a field is missing, repeated or wrong" {
  text = "\{{fields.map(field => "{field}").join(",")}}"
  wrong = each("", `"gap":"1h","gap":"1h",`, `"gap":"1",`, `"gap":"1h","hosts":[],`)
  expect Outline.of(:memory(text.replace(`"gap":"1h",`, wrong).bytes)) fails NeedsPlainPath {}
  expect Outline.of(:memory(each("", "[]", `{"hosts":[`).bytes)) fails NeedsPlainPath {}
}

fn search_both_ends(text: Str) -> Size? {
  (_, fields_before) = try find_opening(text)
  find_closing(text, quick_field_count - 1 - fields_before)
}

test "limits are noticed on either side of the list, however their key is written" (seed: u64) {
  var shuffled = fields.map(field => "{field}"), rng = random.new(seed)
  shuffled.push(each(`"limits": {}`, `"\u006cimits" : {"hosts": 1}`))
  rng.shuffle(edit shuffled)
  text = "\{ {shuffled.join(" , ")}}"
  expect search_both_ends(text) fails NeedsPlainPath {}
}

test "a key other than the list's may be written with an escape" {
  text = "\{{fields.map(field => "{field}").join(",")}}".replace(`"gap"`, `"\u0067ap"`)
  expect Outline.of(:memory(text.bytes)).rest.rollout.gap == 60
}

test "a host ends after any object that's in it" {
  host = `{"done": {"wave": "}"}, "name": "{"}`
  expect find_host_end(host + `, {}`, 0) == host.size
  expect find_host_end(host[..host.size - 1], 0) is none
}

test "a search from any byte finds the next host, and its end" {
  spans = [(1, 34), (36, 63), (64, 82)]
  for from in 0..=hosts.size {
    expect find_host(hosts, from) == spans.first_where(span => span.0 >= from)?.0
  }

  for (from, until) in spans { expect find_host_end(hosts, from) == until }
}
