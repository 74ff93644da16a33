// Which path takes a rollout. The plain path takes any. The quick path plans each host by itself
// and gives it every wave, so it leaves a rollout to the plain one, before it prints anything, if:
//
// - The rollout or any of its hosts has a field that needs the plain path, by the tables below.
// - There's a mistake in it, since only the plain reader can say what's wrong.
// - Its key `hosts` is written with an escape, or its file changed while it was being checked.
//
// A new field has to have a row here, or input.stet refuses it. If the row says that it needs the
// plain path, the quick path needs no change. Otherwise both planners have to go by it, and:
//
// - A rollout's field has to be required, since outline.stet finds the hosts by counting fields.
// - A host's field can't hold an object, which outline.find_host would take for the next host.
// - A host that has it is a rare one, which is slower, until entry.stet can read it.
import json

// The quick path fails with this for each of those reasons.
pub data NeedsPlainPath {}

// With limits, each host has to be planned around those before it.
table RolloutField | needs_plain_path: Bool {
  start            | false
  deadline         | false
  gap              | false
  waves            | false
  blackouts        | false
  limits           | true
  hosts            | false
}

type Need = no | unless_empty | yes

// A host that's in a group can't be planned by itself, and one with `done` doesn't get every wave.
table HostField | needs_plain_path: Need {
  name          | :no
  team          | :no
  offset        | :no
  windows       | :no
  groups        | :unless_empty
  done          | :yes
}

pub const rollout_keys: List<Str> = RolloutField.all.map(field => field.name)
pub const host_keys: List<Str> = HostField.all.map(field => field.name)

// How many fields a rollout on the quick path has.
pub const quick_field_count = RolloutField.all.count(field => not field.needs_plain_path)

pub fn check_rollout_key(key: Str) fails NeedsPlainPath {
  field = RolloutField.from_name(key) else fail NeedsPlainPath {}
  if field.needs_plain_path { fail NeedsPlainPath {} }
}

pub fn check_host_field(key: Str, value: json.Node) fails NeedsPlainPath {
  field = HostField.from_name(key) else fail NeedsPlainPath {}
  match field.needs_plain_path {
    :no => {}
    :unless_empty => if value.as_list()?.count() != 0 { fail NeedsPlainPath {} }
    :yes => fail NeedsPlainPath {}
  }
}
