// Samples the board at an interval, and writes what changes to a history file.
import io
import ./board { Board }
import ./history { BlindSpot, Entry, Fork, Unmatched }
import ./samples { ProcessId, ProcessSample, Sample, Slot, Stamp }
import ./stays { Stay, Tracker }

pub type Interval = Duration where it > 0s, "has to be longer than 0s"
pub type SampleCount = Int where it >= 1

pub data Schedule { interval: Interval, max_samples: SampleCount? = none }

pub type Recorder {
  tracker: Tracker,
  last_sampled: Set<ProcessId> = Set(),
  blind_spots: Set<(ProcessId, Size?)> = Set(),
}

pub fn Recorder.new() -> Recorder { Recorder { tracker: Tracker.new() } }

// A child that's first seen under another name is taken to be another program.
fn Recorder.new_forks(self, sample: Sample) -> List<Fork> {
  ids = Map.of(sample.processes.keys(), id => (id.pid, id))
  var forks = List<Fork>()
  for child, process in sample.processes {
    if @last_sampled.has(child) { continue }
    parent = ids.get(process.parent) else continue
    if sample.processes.get(parent)?.name == process.name {
      forks.push(Fork { child, parent, noticed: sample.stamp })
    }
  }

  forks
}

fn unreadable_descriptors(process: ProcessSample) -> List<Size?> {
  claim match process.descriptors {
    some(listed) => every descriptor, reading in listed {
      if reading is :unreadable { result.has(descriptor) }
    }
    none => result.has(none)
  }

  descriptors = process.descriptors else return [none]
  var unreadable = List<Size?>()
  for descriptor, reading in descriptors {
    if reading is :unreadable { unreadable.push(descriptor) }
  }

  unreadable
}

spec fn Recorder.has_noted(self, slot: Slot) -> Bool {
  @blind_spots.has((slot.process, none)) or @blind_spots.has((slot.process, slot.descriptor))
}

spec fn Recorder.has_noted_unreadable(self, sample: Sample) -> Bool {
  every slot: Slot {
    if sample.reading(slot) is :unreadable { @has_noted(slot) }
  }
}

fn Recorder.new_blind_spots(edit self, sample: Sample) -> List<BlindSpot> {
  claim @has_noted_unreadable(sample)
  claim every key in @blind_spots {
    (old @blind_spots).has(key) or any spot in result { (spot.process, spot.descriptor) == key }
  }

  var spots = List<BlindSpot>()
  for id, process in sample.processes {
    invariant every slot: Slot {
      if not _rest.has(slot.process) and sample.reading(slot) is :unreadable { @has_noted(slot) }
    }

    spec had = @blind_spots
    unreadable = unreadable_descriptors(process)
    for done, descriptor in unreadable {
      invariant every key in had { @blind_spots.has(key) }
      invariant every past in unreadable[..done] { @blind_spots.has((id, past)) }

      if not @blind_spots.add((id, descriptor)) { continue }
      spots.push(BlindSpot { process: id, program: process.name, descriptor, stamp: sample.stamp })
    }
  }

  spots
}

spec fn stays_among(entries: [Entry]) -> [Stay] {
  entries.filter_map(entry => if entry is :stay(stay) { some(stay) } else { none })
}

spec fn are_true_to(entries: [Entry], seen: [Sample]) -> Bool {
  every entry in entries {
    if entry is :stay(stay) { stay.is_true_to(seen) }
  }
}

pub fn Recorder.entries_for(edit self, sample: Sample) -> List<Entry> {
  proved require stays.are_before(@tracker.seen, sample.stamp.number)
  claim identical(@tracker.seen, old @tracker.seen + [sample])
  claim are_true_to(result, @tracker.seen)
  claim stays.tells_all(stays_among(result), old @tracker.current, sample)

  claim @has_noted_unreadable(sample)
  claim every key in @blind_spots {
    (old @blind_spots).has(key) or any entry in result {
      entry is :blind_spot(spot) and (spot.process, spot.descriptor) == key
    }
  }

  var entries = List<Entry>()
  if sample.stamp.number == 1 { entries.push(:started(sample.stamp)) }

  // Forks come first, so that a history that's cut short never has a child's stay without its fork.
  for fork in @new_forks(sample) { entries.push(:fork(fork)) }
  @last_sampled = Set.of(sample.processes.keys())
  changed = @tracker.add(sample)
  for stay in changed { entries.push(:stay(stay)) }
  for spot in @new_blind_spots(sample) { entries.push(:blind_spot(spot)) }

  // The tracker's claims carry over, since its stays are all here.
  prove stays_among(entries) == changed
  entries
}

pub fn Recorder.last_entries(self, stamp: Stamp, unmatched_names: [Text] = []) -> List<Entry> {
  claim are_true_to(result, @tracker.seen)
  claim every _, stay in @tracker.current { result.has(:stay(stay)) }
  claim every name in unmatched_names { result.has(:unmatched(Unmatched { name })) }

  @tracker.unfinished().map(stay => Entry.stay(stay))
    + unmatched_names.map(name => Entry.unmatched(Unmatched { name }))
    + [Entry.stopped(stamp)]
}

// `pause` waits between samples, and returns false to end the watch. The history has to be a new
// file, so that a mistyped command can't harm one of the board's.
pub fn record(path: Path, take board: Board, schedule: Schedule, pause: fn(Duration) -> Bool) {
  // The only file that it writes is one that it has just created.
  claim never uses files except [
    files.read,
    io.create_new,
    io.File.add,
    io.File.sync,
    io.sync_parent,
  ]
  claim before io.File.add(written, _) { io.create_new returned written }

  file = io.create_new(path, none)
  var recorder = Recorder.new(), number: Size = 0
  loop {
    number += 1
    next_due = Clock.monotonic() + schedule.interval
    stamp = Stamp { number, time: Clock.now() }
    entries = recorder.entries_for(board.sample(stamp))
    if not entries.is_empty() { file.add(history.encode(entries)) }

    is_done = number == schedule.max_samples or board.has_ended()
    if is_done or not pause(max(next_due - Clock.monotonic(), 0s)) {
      file.add(history.encode(recorder.last_entries(stamp, board.unmatched_names)))
      break
    }
  }

  file.sync()
  io.sync_parent(path)
}
