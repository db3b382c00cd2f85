// Turns samples into stays. A stay is the time that one occupant spends in one slot.
import json { Json }
import ./samples { Occupant, Reading, Sample, Slot, Stamp }

pub type Cause = replaced | closed | exited

// `noticed` is the first sample that showed the occupant to be gone.
pub data Ending { cause: Cause, noticed: Stamp }

pub data Stay {
  slot: Slot,
  program: Text,  // what the process was called when the stay began
  occupant: Occupant,
  paths: List<Text>,  // each path that the occupant has had, in the order first seen
  first: Stamp,
  last: Stamp,
  ending: Ending? = none,
  later_path_count: Size = 0,      // in a loaded history, how many paths came after its last entry
  has_current_path: Bool = false,  // the last of those is from no sample, but is where it is now
} where later_path_count <= paths.size and (later_path_count > 0 or not has_current_path)

pub Stay is Json { skip later_path_count, has_current_path }

pub fn Stay.sampled_paths(self) -> [Text] {
  if @has_current_path { @paths[..@paths.size - 1] } else { @paths }
}

pub fn Stay.current_path(self) -> Text? {
  if @has_current_path { @paths.last() } else { none }
}

pub fn Stay.paths_by_its_end(self) -> [Text] { @paths[..@paths.size - @later_path_count] }

// Brings a stay up to date with what a later sample read in its slot.
fn Stay.observe(edit self, reading: Reading, stamp: Stamp) {
  require @ending is none
  spec is_seen = reading is :holds(seen, _) and seen == (old @occupant)

  // `last` moves to each sample that has this occupant, and to no other.
  claim @last == if is_seen { stamp } else { old @last }
  claim @first == old @first and @occupant == old @occupant and @slot == old @slot

  // Failing to read a slot doesn't end a stay.
  claim (@ending is none) == (is_seen or reading is :unreadable)

  match reading {
    :holds(occupant, path) if occupant == @occupant => {
      @last = stamp
      if path is some(name) and not @paths.has(name) { @paths.push(name) }
    }
    :holds(_, _) => @ending = Ending { cause: :replaced, noticed: stamp }
    :closed => @ending = Ending { cause: :closed, noticed: stamp }
    :exited => @ending = Ending { cause: :exited, noticed: stamp }
    :unreadable => {}
  }
}

// The stay's samples are those of one whole run of its occupant in its slot. Only a sample that
// could read the slot ends a run.
pub spec fn Stay.is_true_to(self, seen: [Sample]) -> Bool {
  (any sample in seen { sample.stamp == @first and sample.shows(@slot, @occupant) })
    and (any sample in seen { sample.stamp == @last and sample.shows(@slot, @occupant) })
    and @has_no_earlier_sample(seen)
    and @is_unbroken(seen)
    and if @ending is some(ending) {
      any sample in seen {
        sample.stamp == ending.noticed and sample.rules_out(@slot, @occupant)
      }
    }
}

spec fn Stay.has_no_earlier_sample(self, seen: [Sample]) -> Bool {
  every sample in seen {
    if sample.stamp.number < @first.number and sample.shows(@slot, @occupant) {
      any later in seen {
        sample.stamp.number < later.stamp.number < @first.number
          and later.rules_out(@slot, @occupant)
      }
    }
  }
}

// From its first sample until its end was noticed, it was never gone, nor seen after its last.
spec fn Stay.is_unbroken(self, seen: [Sample]) -> Bool {
  every sample in seen {
    number = sample.stamp.number
    if number >= @first.number
        and not (@ending is some(ending) and number >= ending.noticed.number) {
      sample.reading(@slot) is :unreadable
        or (sample.shows(@slot, @occupant) and number <= @last.number)
    }
  }
}

// It holds only the stays that haven't ended, so it doesn't grow during a long watch.
pub type Tracker {
  pub readonly current: Map<Slot, Stay>,
  pub readonly seen: ProofOnly<List<Sample>> = proof_only([]),
}
  claim every slot, stay in @current { stay.slot == slot and stay.ending is none }
  claim every _, stay in @current { stay.is_true_to(@seen) }

  // An occupant is followed until a sample shows it to be gone.
  claim every sample in @seen {
    every slot: Slot {
      if sample.reading(slot) is :holds(occupant, _) and @current.get(slot)?.occupant != occupant {
        any later in @seen {
          sample.stamp.number < later.stamp.number and later.rules_out(slot, occupant)
        }
      }
    }
  }

pub fn Tracker.new() -> Tracker { Tracker { current: Map() } }

pub fn Tracker.unfinished(self) -> List<Stay> { @current.values() }

pub spec fn are_before(seen: [Sample], number: Int) -> Bool {
  every sample in seen { sample.stamp.number < number }
}

// Returns the stays that ended or gained a path, and then those that began. In that order, a
// history that's cut short never has a new occupant without the old one's last sample.
pub fn Tracker.add(edit self, sample: Sample) -> List<Stay> {
  proved require are_before(@seen, sample.stamp.number)
  claim identical(@seen, old @seen + [sample])
  claim every stay in result { stay.is_true_to(@seen) }
  claim tells_all(result, old @current, sample)

  spec had = @current
  var changed = update_stays(edit @current, sample)
  prove every stay in changed { stay.is_true_to(@seen + [sample]) } by {
    if had.get(stay.slot) is some(before) { an_update_is_true(before, stay, @seen, sample) }
  }

  prove every slot, stay in @current { stay.is_true_to(@seen + [sample]) } by {
    if had.get(slot) is some(before) { an_update_is_true(before, stay, @seen, sample) }
  }

  begun = begin_stays(edit @current, sample)
  prove every stay in begun { stay.is_true_to(@seen + [sample]) } by {
    prove had.get(stay.slot)?.occupant != stay.occupant
    a_beginning_is_true(stay, @seen, sample)
  }

  changed.append(begun)
  @seen = proof_only(@seen + [sample])
  changed
}

// The changes have every occupant or path that's new in a slot, and every stay that's over.
pub spec fn tells_all(changed: [Stay], had: Map<Slot, Stay>, sample: Sample) -> Bool {
  (every slot: Slot {
    if sample.reading(slot) is :holds(_, _) {
      (had.get(slot) is some(before) and before.records(slot, sample))
        or any stay in changed { stay.records(slot, sample) }
    }
  })
    and every slot, before in had {
      if sample.rules_out(slot, before.occupant) {
        any stay in changed { stay.updates(before, sample) }
      }
    }
}

spec fn Stay.records(self, slot: Slot, sample: Sample) -> Bool {
  :holds(occupant, path) = sample.reading(slot) else return false
  @slot == slot and @occupant == occupant and if path is some(name) { @paths.has(name) }
}

spec fn Stay.updates(self, before: Stay, sample: Sample) -> Bool {
  @slot == before.slot
    and @occupant == before.occupant
    and @first == before.first
    and @last == (if sample.shows(@slot, @occupant) { sample.stamp } else { before.last })
    and @ending?.noticed
      == (if sample.rules_out(@slot, @occupant) { some(sample.stamp) } else { none })
}

// If this stay ended or gained a path, the changes say so.
spec fn tells_of(changed: [Stay], before: Stay, sample: Sample) -> Bool {
  if sample.rules_out(before.slot, before.occupant) {
    any stay in changed { stay.updates(before, sample) }
  } else if sample.shows(before.slot, before.occupant) {
    before.records(before.slot, sample) or any stay in changed { stay.records(before.slot, sample) }
  }
}

spec fn Stay.begins_in(self, sample: Sample) -> Bool {
  @records(@slot, sample) and @first == sample.stamp and @last == sample.stamp and @ending is none
}

proof fn an_update_is_true(before: Stay, stay: Stay, seen: [Sample], sample: Sample) {
  require are_before(seen, sample.stamp.number)
  require before.is_true_to(seen) and before.ending is none and stay.updates(before, sample)
  claim stay.is_true_to(seen + [sample])
}

proof fn a_beginning_is_true(stay: Stay, seen: [Sample], sample: Sample) {
  require are_before(seen, sample.stamp.number)
  require stay.begins_in(sample) and stay.has_no_earlier_sample(seen)
  claim stay.is_true_to(seen + [sample])
}

fn update_stays(edit current: Map<Slot, Stay>, sample: Sample) -> List<Stay> {
  proved require every slot, stay in current { stay.slot == slot and stay.ending is none }
  claim every stay in result {
    (old current).get(stay.slot) is some(before) and stay.updates(before, sample)
  }

  claim every slot, stay in current {
    stay.ending is none and (old current).get(slot) is some(before) and stay.updates(before, sample)
  }

  claim every slot, before in old current {
    tells_of(result, before, sample)
      and (current.has(slot) or sample.rules_out(slot, before.occupant))
  }

  var changed = List<Stay>()
  for slot, edit stay in current {
    invariant every past, was in old current {
      _rest.has(past)
        or (current.get(past) is some(now)
          and now.updates(was, sample)
          and tells_of(changed, was, sample))
    }

    spec before = stay
    known_paths = stay.paths.size
    stay.observe(sample.reading(slot), sample.stamp)
    prove stay.updates(before, sample)
    if stay.ending is not none or stay.paths.size > known_paths { changed.push(stay) }
    prove tells_of(changed, before, sample)
  }

  current.retain((_, stay) => stay.ending is none)
  changed
}

fn begin_stays(edit current: Map<Slot, Stay>, sample: Sample) -> List<Stay> {
  claim every stay in result { stay.begins_in(sample) and not (old current).has(stay.slot) }
  claim every slot, stay in old current { current.get(slot) == stay }
  claim every slot, stay in current {
    (old current).has(slot) or (stay.slot == slot and result.has(stay))
  }

  claim every slot: Slot {
    if sample.reading(slot) is :holds(_, _) { current.has(slot) }
  }

  var begun = List<Stay>()
  for id, process in sample.processes {
    invariant every stay in begun { stay.begins_in(sample) and not (old current).has(stay.slot) }
    invariant every slot, stay in old current { current.get(slot) == stay }
    invariant every slot: Slot {
      if not _rest.has(slot.process) and sample.reading(slot) is :holds(_, _) { current.has(slot) }
    }

    spec had = current
    descriptors = process.descriptors else continue
    for descriptor, reading in descriptors {
      invariant every stay in begun { stay.begins_in(sample) and not (old current).has(stay.slot) }
      invariant every slot, stay in had { current.get(slot) == stay }
      invariant every slot: Slot {
        if slot.process == id
            and not _rest.has(slot.descriptor)
            and sample.reading(slot) is :holds(_, _) {
          current.has(slot)
        }
      }

      slot = Slot { process: id, descriptor }
      :holds(occupant, path) = reading else continue
      if current.has(slot) { continue }

      stay = Stay {
        slot,
        program: process.name,
        occupant,
        paths: if path is some(name) { [name] } else { [] },
        first: sample.stamp,
        last: sample.stamp,
      }

      current[slot] = stay
      begun.push(stay)
    }
  }

  begun
}
