// Records drawn samples as a watch does, reports on the saved history, and compares that with a
// model that reads only the samples.
import sim
import system { FakeDisk }
import ./examples { board, places, stamp }
import ./fake_files { load_history }
import ./identity { FileId }
import ./samples { Occupant, ProcessId, ProcessSample, Reading, Sample, Slot, Stamp }
import ./watch { Recorder }

with Fs, Disk, FileInfo, FileControl = FakeDisk.new()

const sample_count = 6
const child = ProcessId { pid: 41, started: 8 }
const data_path = "/bbs/1.msg"
const log_path = "/bbs/error.log"

fn one_in(odds: Size) -> Bool { Sim.below(odds) == odds - 1 }

// Files share inodes, and some have no time of birth.
fn draw_occupant() -> Occupant {
  if one_in(6) {
    return Occupant { kind: :pipe, file: FileId { device: 2, inode: 0 }, is_writable: true }
  }

  born: Int? = if one_in(3) { none } else { Sim.below(2) }
  Occupant {
    kind: :file,
    file: FileId { device: 1, inode: Sim.below(2), born },
    is_writable: not one_in(4),
  }
}

fn draw_path() -> Text? { [log_path, "/tmp/draft", data_path].get(Sim.below(4)) }

// The board, whether or not a sample can read it. A file has at most one path at a time.
type World { occupants: Map<Slot, Occupant> = Map(), paths: Map<FileId, Text?> = Map() }

fn World.draw_reading(edit self, slot: Slot) -> Reading {
  match Sim.below(6) {
    0 => _ = @occupants.swap_remove(slot)
    1 | 2 => @occupants[slot] = draw_occupant()
    else => {}
  }

  occupant = @occupants.get(slot) else return :closed
  :holds(occupant, @paths.get_or_insert(occupant.file, draw_path()))
}

fn draw_samples() -> List<Sample> {
  // In some watches nearly everything is read, so that one failure decides the exit code.
  failure_odds: Size = if one_in(2) { 5 } else { 40 }
  (forked, board_ends) = (1 + Sim.below(sample_count + 1), sample_count - Sim.below(3))
  var world = World {}, seen = List<Sample>()
  for number in 1..=sample_count {
    for _, edit path in world.paths {
      if one_in(5) { path = draw_path() }
    }

    var processes = Map<ProcessId, ProcessSample>()
    for (id, parent, is_running) in [
      (board, 1, number <= board_ends),
      (child, 40, number >= forked),
    ] {
      if not is_running { continue }
      var listed = Map<Size, Reading>()
      for descriptor in 2..=3 {
        reading = world.draw_reading(Slot { process: id, descriptor })
        if reading is :closed and one_in(2) { continue }
        listed[descriptor] = if one_in(failure_odds) { :unreadable } else { reading }
      }

      processes[id] = ProcessSample {
        name: if one_in(8) { "door" } else { "bbs" },
        parent,
        descriptors: if one_in(2 * failure_odds) { none } else { listed },
      }
    }

    seen.push(Sample { stamp: stamp(number), processes })
  }

  seen
}

// The model's idea of a stay.
data Run { slot: Slot, occupant: Occupant, paths: List<Text>, first: Stamp, last: Stamp }

fn all_slots() -> List<Slot> {
  [board, child].flat_map(process => List.filled_by(2, at => Slot { process, descriptor: 2 + at }))
}

// Leaves out the samples that couldn't read the slot.
fn readings_of(seen: [Sample], slot: Slot) -> List<(Stamp, Occupant?, Text?)> {
  var readings = List<(Stamp, Occupant?, Text?)>()
  for sample in seen {
    var reading = Reading.exited
    if sample.processes.get(slot.process) is some(process) {
      listed = process.descriptors else continue
      reading = listed.get(slot.descriptor) else :closed
    }

    match reading {
      :holds(occupant, path) => readings.push((sample.stamp, occupant, path))
      :closed | :exited => readings.push((sample.stamp, none, none))
      :unreadable => {}
    }
  }

  readings
}

fn runs_in(seen: [Sample], slot: Slot) -> List<Run> {
  var runs = List<Run>()
  for same in readings_of(seen, slot).chunks_by(reading => reading.1) {
    (first, some(occupant), _) = same[0] else continue
    paths = same.filter_map(reading => reading.2)
    runs.push(Run { slot, occupant, paths, first, last: same[same.size - 1].0 })
  }

  runs
}

fn known_paths(seen: [Sample], run: Run) -> List<Text> {
  if run.occupant.file.born is none { return run.paths }
  all_slots()
    .flat_map(slot => readings_of(seen, slot))
    .filter(reading => reading.1?.file == run.occupant.file)
    .sorted_by(reading => reading.0.number)
    .filter_map(reading => reading.2)
}

fn deciding_path(seen: [Sample], run: Run) -> Text? {
  if run.occupant.kind is not :file { return none }
  known_paths(seen, run).first_where(path => path == data_path or path == log_path)
}

// Says whether the slot is used for messages once that sample has been taken.
fn carries_messages(seen: [Sample], slot: Slot, number: Int) -> Bool {
  has_held_log = runs_in(seen, slot).any(run => {
    run.first.number <= number and run.occupant.is_writable and deciding_path(seen, run) == log_path
  })

  if slot.descriptor == 2 or has_held_log { return true }
  if slot.process != child { return false }
  fork = seen.first_where(sample => sample.processes.has(child)) else return false
  fork.processes.get(board)?.name == fork.processes.get(child)?.name
    and carries_messages(seen, Slot { ..slot, process: board }, fork.stamp.number)
}

// The old occupant with its last sample, and the new one with its first.
data Change { slot: Slot, earlier: (Occupant, Stamp)?, later: (Occupant, Stamp) }

fn expected_changes(seen: [Sample]) -> List<Change> {
  var changes = List<Change>()
  for slot in all_slots() {
    runs = runs_in(seen, slot)
    for at, run in runs {
      if deciding_path(seen, run) == data_path and carries_messages(seen, slot, run.first.number) {
        earlier = runs.get(at - 1).map(before => (before.occupant, before.last))
        changes.push(Change { slot, earlier, later: (run.occupant, run.first) })
      }
    }
  }

  changes.sorted_by(change => change.later.1.number)
}

// The gaps in a watch that ran to its end.
fn expected_gap_count(seen: [Sample]) -> Int {
  unlisted = [board, child].count(id => {
    seen.any(sample => sample.processes.get(id) is some(process) and process.descriptors is none)
  })

  unread = all_slots().count(slot => {
    carries_messages(seen, slot, sample_count) and seen.any(sample => {
      sample.processes.get(slot.process)?.descriptors?.get(slot.descriptor) == :unreadable
    })
  })

  runs = all_slots().flat_map(slot => runs_in(seen, slot))
  unnamed = runs.count(run => {
    run.occupant.kind is :file
      and known_paths(seen, run).is_empty()
      and carries_messages(seen, run.slot, run.first.number)
  })

  // Without a time of birth, a log that moves among the data may really be two files.
  ambiguous = runs.count(run => {
    run.occupant.file.born is none
      and deciding_path(seen, run) == log_path
      and run.paths.has(data_path)
      and carries_messages(seen, run.slot, run.first.number)
  })

  has_log = runs.any(run => run.occupant.is_writable and deciding_path(seen, run) == log_path)
  unlogged = if has_log { 0 } else { 1 }

  unlisted + unread + unnamed + ambiguous + unlogged + if runs.is_empty() { 1 } else { 0 }
}

data Told { changes: List<Change>, gap_count: Int, exit_code: u8 }

fn expected(seen: [Sample], is_cut_short: Bool) -> Told {
  changes = expected_changes(seen)
  gap_count = expected_gap_count(seen) + if is_cut_short { 1 } else { 0 }
  exit_code: u8 = if not changes.is_empty() { 1 } else if gap_count > 0 { 3 } else { 0 }
  Told { changes, gap_count, exit_code }
}

fn report_on(saved: [u8]) -> Told {
  recorded = load_history(saved)
  review = findings.review(recorded, Policy.new(recorded, places(), []))
  changes = review.findings.map(finding => Change {
    slot: finding.later.slot,
    earlier: finding.earlier.map(stay => (stay.occupant, stay.last)),
    later: (finding.later.occupant, finding.later.first),
  })

  Told { changes, gap_count: review.gaps.size, exit_code: outcome(review).exit_code }
}

test "a whole watch gives the samples' findings, gaps and exit code" (_run: Int) {
  seen = draw_samples()
  var recorder = Recorder.new(), saved = ""
  for sample in seen { saved += history.encode(recorder.entries_for(sample)) }
  saved += history.encode(recorder.last_entries(stamp(sample_count)))
  expect report_on(saved) == expected(seen, is_cut_short: false)
}

test "a history that's cut short has exact findings, and is never clean" (_run: Int) {
  seen = draw_samples()
  whole = 1 + Sim.below(sample_count - 1)
  var recorder = Recorder.new(), saved = ""
  for sample in seen[..whole] { saved += history.encode(recorder.entries_for(sample)) }
  before = expected(seen[..whole], is_cut_short: true)
  after = expected(seen[..whole + 1], is_cut_short: true)
  expect report_on(saved) == before

  // A part of the next sample loses no finding, and adds only some of that sample's.
  for entry in recorder.entries_for(seen[whole]) {
    line = history.encode([entry])
    told = report_on(saved + line[..Sim.below(line.size)])
    expect before.changes.all(change => told.changes.has(change))
    expect told.changes == after.changes.filter(change => told.changes.has(change))
    expect told.exit_code == if told.changes.is_empty() { 3 } else { 1 }
    saved += line
  }

  expect report_on(saved) == after
}
