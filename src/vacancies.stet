// Counts the samples in which each message slot was closed, and so was a trap for the next open.
import system
import ./history { BlindSpot, History }
import ./roles { writes_log }
import ./samples { ProcessId, Slot, Stamp }
import ./stays { Stay }
import ./verdicts { Policy }
import ./wording

// The samples from `first` up to `end`, which isn't one of them.
data Span { first: Stamp, end: Int }

// A slot was closed in all of these samples. `first` is the earliest.
data Vacancy { slot: Slot, first: Stamp, spans: List<Span> }

fn Vacancy.sample_count(self) -> Int { @spans.sum(span => span.end - span.first.number) }

// Where a history stops vouching for its slots. It has only the first sample that couldn't read a
// descriptor, or with none, a process. And if it's unfinished, its latest sample may be partial.
type Horizon { unseen: Map<(ProcessId, Size?), Size>, partial: Size? }

// The history has something that this sample, or a later one, saw.
spec fn reaches(recorded: History, number: Int) -> Bool {
  (any _, stays in recorded.slots {
    any stay in stays {
      number <= (stay.ending?.noticed.number else stay.last.number)
    }
  })
    or (any spot in recorded.blind_spots { number <= spot.stamp.number })
    or any _, fork in recorded.forks { number <= fork.noticed.number }
}

fn latest_sample(recorded: History) -> Size {
  claim result == 0 or reaches(recorded, result)

  var latest: Size = 0
  for _, stays in recorded.slots {
    for stay in stays {
      latest = max(latest, stay.ending?.noticed.number else stay.last.number)
    }
  }

  for spot in recorded.blind_spots { latest = max(latest, spot.stamp.number) }
  for _, fork in recorded.forks { latest = max(latest, fork.noticed.number) }
  latest
}

fn Horizon.note(edit self, process: ProcessId, descriptor: Size?, stamp: Stamp) {
  edit first = @unseen.get_or_insert((process, descriptor), stamp.number)
  first = min(first, stamp.number)
}

spec fn Horizon.has_noted(self, spot: BlindSpot) -> Bool {
  @unseen.get((spot.process, spot.descriptor)) is some(first) and first <= spot.stamp.number
}

fn Horizon.new(recorded: History) -> Horizon {
  claim every spot in recorded.blind_spots { result.has_noted(spot) }
  claim recorded.stopped is not none
    or (result.partial is some(latest) and (latest == 0 or reaches(recorded, latest)))

  partial = if recorded.stopped is none { some(latest_sample(recorded)) } else { none }
  var horizon = Horizon { unseen: Map(), partial }
  for spot in recorded.blind_spots { horizon.note(spot.process, spot.descriptor, spot.stamp) }

  // A process can seem to have exited while one of its threads runs exec, and then turn up again.
  for slot, stays in recorded.slots {
    for stay in stays {
      if stay.ending is some(ending) and ending.cause is :exited {
        horizon.note(slot.process, none, ending.noticed)
      }
    }
  }

  horizon
}

// Brings `end` forward to the first sample that the history can't vouch for in this slot.
fn Horizon.limit(self, slot: Slot, end: Int) -> Int {
  of_slot = @unseen.get((slot.process, slot.descriptor)) else end
  of_process = @unseen.get((slot.process, none)) else end
  min(min(of_slot, of_process), min(@partial else end, end))
}

// The sample after the last that's known to have this occupant. Until a watch ends, it writes
// nothing about one that stays in place.
fn Horizon.end_of(self, stay: Stay) -> Int {
  written = stay.last.number + 1
  if stay.ending is not none { return written }
  max(written, @limit(stay.slot, @partial else written))
}

// A watch only writes stays like these.
spec fn end_after_last_samples(stays: [Stay]) -> Bool {
  every stay in stays {
    if stay.ending is some(ending) { stay.last.number < ending.noticed.number }
  }
}

// Each occupant came after the span, or had left before it.
spec fn Span.misses(self, stays: [Stay]) -> Bool {
  every stay in stays {
    @end <= stay.first.number or (stay.ending is not none and stay.last.number < @first.number)
  }
}

// The parts of `life` in which the slot was a message slot, and had no occupant.
fn closed_spans(policy: Policy, slot: Slot, stays: [Stay], life: Span) -> List<Span> {
  proved require history.are_in_order(slot, stays)
  claim every span in result { span.first.number < span.end <= life.end }
  claim if end_after_last_samples(stays) {
    every span in result { span.misses(stays) }
  }

  var spans = List<Span>(), is_message_slot = policy.starts_with_messages(slot)
  var closed_since = some(life.first)
  for at, stay in stays {
    invariant if end_after_last_samples(stays) {
      (every span in spans { span.misses(stays) })
        and if closed_since is some(first) {
          every past in stays[..at] { past.ending is not none and past.last.number < first.number }
        }
    }

    end = min(stay.first.number, life.end)
    if is_message_slot and closed_since is some(first) and first.number < end {
      spans.push(Span { first, end })
    }

    if writes_log(policy.places, stay) { is_message_slot = true }
    closed_since = if stay.ending?.cause == :closed { stay.ending?.noticed } else { none }
  }

  if is_message_slot and closed_since is some(first) and first.number < life.end {
    spans.push(Span { first, end: life.end })
  }

  spans
}

// For each process, from the first to the last sample that shows any of its descriptors open.
fn lives(recorded: History, horizon: Horizon) -> Map<ProcessId, Span> {
  var found = Map<ProcessId, Span>()
  for slot, stays in recorded.slots {
    for stay in stays {
      end = horizon.end_of(stay)
      edit life = found.get_or_insert(slot.process, Span { first: stay.first, end })
      if stay.first.number < life.first.number { life.first = stay.first }
      life.end = max(life.end, end)
    }
  }

  found
}

// A message slot needn't ever have been seen open.
fn slots_to_count(recorded: History, policy: Policy) -> Set<Slot> {
  var slots = Set.of(recorded.slots.keys())
  for process in Set.of(slots.map(slot => slot.process)) {
    for descriptor in policy.message_slots { slots.add(Slot { process, descriptor }) }
    inherited = policy.inherited.get(process) else continue
    for descriptor in inherited { slots.add(Slot { process, descriptor }) }
  }

  slots
}

// Its samples were written whole, could read the slot, and had no occupant there.
spec fn Span.saw_closed(self, recorded: History, slot: Slot) -> Bool {
  stays = recorded.stays_in(slot)
  (recorded.stopped is not none or reaches(recorded, @end))
    and (every spot in recorded.blind_spots {
      if spot.process == slot.process
          and (spot.descriptor else slot.descriptor) == slot.descriptor {
        @end <= spot.stamp.number
      }
    })
    and if end_after_last_samples(stays) { @misses(stays) }
}

fn find(recorded: History, policy: Policy) -> List<Vacancy> {
  claim every vacancy in result {
    every span in vacancy.spans { span.saw_closed(recorded, vacancy.slot) }
  }

  horizon = Horizon.new(recorded)
  life_of = lives(recorded, horizon)
  var vacancies = List<Vacancy>()
  for slot in slots_to_count(recorded, policy) {
    life = life_of.get(slot.process) else continue
    seen = Span { ..life, end: horizon.limit(slot, life.end) }
    spans = closed_spans(policy, slot, recorded.stays_in(slot), seen)
    if not spans.is_empty() {
      vacancies.push(Vacancy { slot, first: spans[0].first, spans })
    }
  }

  vacancies
}

// What a process was called in one sample.
data Naming { program: Text, number: Size }

fn keep_latest(edit names: Map<ProcessId, Naming>, process: ProcessId, program: Str, at: Stamp) {
  naming = Naming { program, number: at.number }
  edit latest = names.get_or_insert(process, naming)
  if naming.number > latest.number { latest = naming }
}

fn latest_names(recorded: History) -> Map<ProcessId, Naming> {
  var names = Map<ProcessId, Naming>()
  for slot, stays in recorded.slots {
    stay = stays.last() else continue
    keep_latest(edit names, slot.process, stay.program, stay.first)
  }

  for spot in recorded.blind_spots {
    keep_latest(edit names, spot.process, spot.program, spot.stamp)
  }

  names
}

// Processes of one name share a line for each descriptor.
fn line(program: Str, alike: [Vacancy]) -> Text {
  worst = alike.min_by(one => (-one.sample_count(), one.first.number, one.slot.process.pid))
    else panic("no group is empty")
  slot = "descriptor {worst.slot.descriptor} of {wording.process(worst.slot.process, program)}"
  samples = worst.sample_count().with_noun("sample")
  others = (alike.size - 1).with_noun("other process", "other processes")
  ending = if alike.size == 1 { "" } else { ", and in {others}" }
  "VACANT: {slot} was closed in {samples}, first in {wording.sample(worst.first)}{ending}"
}

pub fn lines(recorded: History, policy: Policy) -> List<Text> {
  names = latest_names(recorded)
  groups = find(recorded, policy).group_by(vacancy => {
    naming = names.get(vacancy.slot.process) else panic("only a process with a stay is counted")
    (vacancy.slot.descriptor, copy naming.program)
  })

  groups.entry_list()
    .sorted_by(group => (group.key.0, system.raw_name_bytes(group.key.1)))
    .map(group => line(group.key.1, group.value))
}
