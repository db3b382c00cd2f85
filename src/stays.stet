// Turns samples into stays. A stay is the time that one occupant spends in one slot.
import json { Json }
import ./samples { Occupant, Reading, Sample, Slot, Stamp }

pub type Cause = replaced | closed | exited

// `noticed` is the first sample that showed the occupant to be gone.
pub data Ending { cause: Cause, noticed: Stamp }

pub data Stay {
  slot: Slot,
  program: Text,  // what the process was called when the stay began
  occupant: Occupant,
  paths: List<Text>,  // each path that the occupant has had, in the order first seen
  first: Stamp,
  last: Stamp,
  ending: Ending? = none,
  later_path_count: Size = 0,  // in a loaded history, how many paths came after its last entry
} where later_path_count <= paths.size

pub Stay is Json { skip later_path_count }

pub fn Stay.paths_by_its_end(self) -> [Text] { @paths[..@paths.size - @later_path_count] }

// Brings a stay up to date with what a later sample read in its slot.
fn Stay.observe(edit self, reading: Reading, stamp: Stamp) {
  require @ending is none
  spec is_seen = reading is :holds(seen, _) and seen == (old @occupant)

  // `last` moves to each sample that has this occupant, and to no other.
  claim @last == if is_seen { stamp } else { old @last }
  claim @first == old @first and @occupant == old @occupant and @slot == old @slot

  // Failing to read a slot doesn't end a stay.
  claim (@ending is none) == (is_seen or reading is :unreadable)

  match reading {
    :holds(occupant, path) if occupant == @occupant => {
      @last = stamp
      if path is some(name) and not @paths.has(name) { @paths.push(name) }
    }
    :holds(_, _) => @ending = Ending { cause: :replaced, noticed: stamp }
    :closed => @ending = Ending { cause: :closed, noticed: stamp }
    :exited => @ending = Ending { cause: :exited, noticed: stamp }
    :unreadable => {}
  }
}

// It holds only the stays that haven't ended, so it doesn't grow during a long watch.
pub type Tracker { current: Map<Slot, Stay> }

pub fn Tracker.new() -> Tracker { Tracker { current: Map() } }

pub fn Tracker.unfinished(self) -> List<Stay> { @current.values() }

// Returns the stays that ended or gained a path, and then those that began. In that order, a
// history that's cut short never has a new occupant without the old one's last sample.
pub fn Tracker.add(edit self, sample: Sample) -> List<Stay> {
  var changed = @update_stays(sample)
  changed.append(@begin_stays(sample))
  changed
}

fn Tracker.update_stays(edit self, sample: Sample) -> List<Stay> {
  var changed = List<Stay>()
  for slot, edit stay in @current {
    known_paths = stay.paths.size
    stay.observe(sample.reading(slot), sample.stamp)
    if stay.ending is not none or stay.paths.size > known_paths { changed.push(stay) }
  }

  @current.retain((_, stay) => stay.ending is none)
  changed
}

fn Tracker.begin_stays(edit self, sample: Sample) -> List<Stay> {
  var begun = List<Stay>()
  for id, process in sample.processes {
    descriptors = process.descriptors else continue
    for descriptor, reading in descriptors {
      slot = Slot { process: id, descriptor }
      :holds(occupant, path) = reading else continue
      if @current.has(slot) { continue }

      stay = Stay {
        slot,
        program: process.name,
        occupant,
        paths: if path is some(name) { [name] } else { [] },
        first: sample.stamp,
        last: sample.stamp,
      }

      @current[slot] = stay
      begun.push(stay)
    }
  }

  begun
}
