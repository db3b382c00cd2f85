// The history file, which has one JSON entry on each line and is only ever added to.
import io
import json { Json }
import ./samples { FileId, ProcessId, Slot, Stamp }
import ./stays { Stay }

// The first sample that couldn't read a descriptor, or with none, any of the process's.
pub data BlindSpot { process: ProcessId, program: Text, descriptor: Size? = none, stamp: Stamp }

// A child whose first sample also had its parent, under the same name.
pub data Fork { child: ProcessId, parent: ProcessId, noticed: Stamp }

// A stay is written again whenever there's more to say of it, and its latest entry counts.
pub type Entry = started(Stamp) | stay(Stay) | blind_spot(BlindSpot) | stopped(Stamp) | fork(Fork)

pub Entry is Json {
  tag = :member("type")
  is_saved = true
}

pub fn encode(entries: [Entry]) -> Text { entries.map(entry => "{json.encode(entry)}\n").join("") }

// Each slot's stays are in the order that they happened. `paths` has every path that a file was
// seen under, in any slot. `forks` are by child. `stopped` is the last sample, and is none if the
// watch is still running or was killed.
pub data History {
  slots: Map<Slot, List<Stay>> = Map(),
  paths: Map<FileId, List<Text>> = Map(),
  forks: Map<ProcessId, Fork> = Map(),
  blind_spots: List<BlindSpot> = [],
  stopped: Stamp? = none,
}

pub data Damaged { line_number: Int }

pub Damaged is Shown {
  fn text(self) -> LogLine {
    "that isn't a history, or it's damaged at line {@line_number}"
  }
}

// Returns false if the stay can't follow what's already known of its slot.
fn add_stay(edit known: List<Stay>, stay: Stay) -> Bool {
  if stay.last.number < stay.first.number { return false }
  if known.last() is some(latest) {
    if latest.ending is none {
      if stay.first != latest.first or stay.occupant != latest.occupant { return false }
      _ = known.pop()
    } else if stay.first.number <= latest.last.number {
      return false
    }
  }

  known.push(stay)
  true
}

// Without a time of birth, another stay's paths could be those of a file that only had this inode.
fn shares_paths(stay: Stay) -> Bool {
  stay.occupant.kind is :file and stay.occupant.file.born is not none
}

// A child that inherits a log after it was moved or removed is never seen with the log's own path.
fn History.with_earlier_paths(edit self, take stay: Stay) -> Stay {
  if stay.occupant.kind is not :file { return stay }
  edit known = @paths.get_or_insert(stay.occupant.file, [])
  for path in stay.paths { known.push_unique(path) }
  if shares_paths(stay) { Stay { ..stay, paths: known } } else { stay }
}

// A draft may only be seen among the data after it was closed.
fn History.add_later_paths(edit self) {
  for _, edit stays in @slots {
    for edit stay in stays {
      if not shares_paths(stay) { continue }
      known = @paths.get(stay.occupant.file) else panic("each file is noted as its stay is read")
      later = known[stay.paths.size..]
      stay.paths.extend(later)
      stay.later_path_count = later.size
    }
  }
}

fn History.add_line(edit self, line: [u8], line_number: Int) {
  text = line.utf8() else fail Damaged { line_number }
  entry = json.try_decode<Entry>(text) else fail Damaged { line_number }
  if (entry is :started(_)) != (line_number == 1) or @stopped is not none {
    fail Damaged { line_number }
  }

  match entry {
    :started(_) => {}
    :stay(written) => {
      stay = @with_earlier_paths(written)
      edit known = @slots.get_or_insert(stay.slot, [])
      if not add_stay(edit known, stay) { fail Damaged { line_number } }
    }
    :fork(fork) => @forks[fork.child] = fork
    :blind_spot(spot) => @blind_spots.push(spot)
    :stopped(stamp) => @stopped = stamp
  }
}

// A last line with no newline is still being written, or was cut short, and is left out.
pub fn load(path: Path) -> History {
  var history = History {}, reader = io.reader(path), line_number = 0
  loop {
    start = reader.position()
    line = reader.read_until('\n') else break
    if reader.position() - start == line.size { break }
    line_number += 1
    history.add_line(line, line_number)
  }

  if line_number == 0 { fail Damaged { line_number: 1 } }
  history.add_later_paths()
  history
}

// The oldest process comes first.
pub fn History.sorted_slots(self) -> List<Slot> {
  @slots.keys().sorted_by(slot => (slot.process.started, slot.process.pid, slot.descriptor))
}

pub fn History.stays_in(self, slot: Slot) -> [Stay] { @slots.get(slot) else [] }
