// The groups of a rollout's hosts, and how many of each may be down at once.
import ./downtime { Downtime, Limit }
import ./plan { Done, Rollout }
import ./spans { Span }
import ./stagger
import ./tally { down_at }

pub type Percent = Int where 1 <= it <= 100

// A limit as it's written.
pub type Allowance = hosts(Limit) | percent(Percent)

// `host_count` includes the hosts that won't be placed.
pub data Group { name: Text, allowance: Allowance, host_count: Size = 0 }

// `by_host` has the numbers of a host's groups, in the order that it lists them, under its position
// in the input. It leaves out a host that has none, so that those take no more memory.
pub type Groups { pub readonly list: List<Group>, pub readonly by_host: Map<Size, Set<Size>> }
  claim every _, numbers in @by_host {
    every number in numbers { number < @list.size }
  }

pub fn Groups.new(take list: List<Group>) -> Groups { Groups { list, by_host: Map() } }

pub fn Group.limit(self) -> Limit {
  // A percentage allows as many whole hosts as fit in that share of the group, or else one.
  claim match @allowance {
    :hosts(count) => result == count
    :percent(share) => (result == 1 or result * 100 <= @host_count * share)
      and (result + 1) * 100 > @host_count * share
  }

  match @allowance {
    :hosts(count) => count
    :percent(share) => max(@host_count * share / 100, 1)
  }
}

pub fn Groups.add_host(edit self, position: Size, take numbers: Set<Size>) {
  for number in numbers { @list[number].host_count += 1 }
  if not numbers.is_empty() { @by_host[position] = numbers }
}

pub fn Groups.of_host(self, position: Size) -> List<Size> {
  claim stagger.are_distinct(result) and every number in result { number < @list.size }

  if @by_host.get(position) is some(numbers) { numbers.keys() } else { [] }
}

// Each group's downtime before any host is planned, which is that of the waves under way. `done`
// goes by a host's position.
pub fn Groups.downtimes(self, rollout: Rollout, done: Map<Size, Done>) -> List<Downtime> {
  // A host is down in all its groups from the start until its wave ends, and no other is.
  claim result.size == @list.size and every number, downtime in result {
    downtime.outages() == downtime.under_way and every minute: Int {
      down_at(downtime.outages(), minute) == @still_down(number, rollout, done.entry_list(), minute)
    }
  }

  var under_way = List.filled(@list.size, List<Span>())
  for at in 0..done.size {
    invariant under_way.size == @list.size and every number, outages in under_way {
      every minute: Int {
        down_at(outages, minute) == @still_down(number, rollout, done.entry_list()[..at], minute)
      }
    }

    position = done.key_at(at)
    last = done.value_at(at)
    if last.ended <= rollout.start { continue }
    groups = @of_host(position)
    spec before = under_way
    for count, group in groups {
      invariant under_way.size == @list.size and every number, outages in under_way {
        outages
          == before[number]
            + if groups[..count].has(number) {
              [Span { from: rollout.start, until: last.ended }][..]
            } else {
              []
            }
      }

      under_way[group].push(Span { from: rollout.start, until: last.ended })
    }
  }

  List.filled_by(@list.size, number => {
    group = @list[number]
    Downtime(group.limit(), rollout, group.host_count, under_way[number])
  })
}

spec fn Groups.still_down(
  self,
  group: Int,
  rollout: Rollout,
  done: [MapEntry<Size, Done>],
  minute: Int,
) -> Int {
  done.count(
    host => @by_host.get(host.key) is some(groups)
      and (any number in groups { number == group })
      and rollout.start <= minute < host.value.ended
  )
}
