// Saves and loads drawn samples, and compares what's found with a model that reads the samples.
import sim
import system { FakeDisk }
import ./examples { born_at, places, replaced, stamp, stay }
import ./fake_files { history_of }
import ./identity { FileId }
import ./samples { Occupant, ProcessId, ProcessSample, Sample }
import ./stays { Tracker }

with Fs, Disk, FileInfo, FileControl = FakeDisk.new()

const sample_count = 5
const data_path = "/bbs/1.msg"
const log_paths: List<Text> = ["/bbs/error.log", "/var/log/calls"]

data Sighting { number: Size, slot: Slot, file: FileId, is_writable: Bool, path: Text? }

// Two processes share six files, and each inode belongs to two of those.
fn draw_sightings(draw_path: fn(FileId) -> Text?) -> List<Sighting> {
  var seen = List<Sighting>()
  for number in 1..=sample_count {
    for pid in 40..=41 {
      for descriptor in 2..=4 {
        if Sim.below(2) == 0 { continue }
        slot = Slot { process: ProcessId { pid, started: 7 }, descriptor }
        file = FileId { device: 1, inode: Sim.below(3), born: Sim.below(2) }
        is_writable = Sim.below(4) < 3
        seen.push(Sighting { number, slot, file, is_writable, path: draw_path(file) })
      }
    }
  }

  seen
}

fn sample_of(seen: [Sighting], number: Int) -> Sample {
  var processes = Map<ProcessId, ProcessSample>()
  for id, held in seen.filter(one => one.number == number).group_by(one => one.slot.process) {
    descriptors = Map.of(held, one => {
      occupant = Occupant { kind: :file, file: one.file, is_writable: one.is_writable }
      (one.slot.descriptor, samples.Reading.holds(occupant, one.path))
    })

    processes[id] = ProcessSample { name: "bbs", parent: 1, descriptors }
  }

  Sample { stamp: stamp(number), processes }
}

fn record(seen: [Sighting]) -> History {
  var tracker = Tracker.new(), changed = List<Stay>()
  for number in 1..=sample_count { changed.append(tracker.add(sample_of(seen, number))) }
  history_of(examples.written(changed))
}

fn previous(seen: [Sighting], one: Sighting) -> Sighting? {
  seen.last_where(other => other.slot == one.slot and other.number < one.number)
}

fn begins_stay(seen: [Sighting], one: Sighting) -> Bool {
  before = previous(seen, one) else return true
  before != Sighting { ..one, number: one.number - 1, path: before.path }
}

// If one sample has a file under two new paths, either may count as the earlier.
fn with_ties_as_in(recorded: History, seen: [Sighting]) -> List<Sighting> {
  seen.sorted_by(one => {
    position = recorded.paths.get(one.file)?.find_where(path => path == one.path)
    (one.number, position else 0)
  })
}

fn paths_of(seen: [Sighting], file: FileId) -> List<Text> {
  Set.of(seen.filter(one => one.file == file).filter_map(one => one.path)).keys()
}

fn deciding_path(seen: [Sighting], file: FileId) -> Text? {
  paths_of(seen, file).first_where(path => path == data_path or log_paths.has(path))
}

fn is_log(seen: [Sighting], file: FileId) -> Bool {
  deciding_path(seen, file) is some(path) and log_paths.has(path)
}

fn is_exposed(seen: [Sighting], one: Sighting) -> Bool {
  earlier = seen.filter(other => other.slot == one.slot and other.number < one.number)
  has_held_log = earlier.any(other => other.is_writable and is_log(seen, other.file))
  deciding_path(seen, one.file) == data_path and (one.slot.descriptor == 2 or has_held_log)
}

test "data in a message slot is found, whichever of its paths was seen first" (_run: Int) {
  paths = ["/tmp/draft", "/tmp/spool", data_path] + log_paths
  drawn = draw_sightings(_ => paths.get(Sim.below(paths.size + 1)))
  recorded = record(drawn)
  seen = with_ties_as_in(recorded, drawn)
  reviewed = review(recorded, Policy.new(recorded, places(), []))

  found = reviewed.findings.map(finding => (finding.later.slot, finding.later.first.number))
  exposed = drawn.filter(one => begins_stay(seen, one) and is_exposed(seen, one))
  expect found == exposed.map(one => (one.slot, one.number))
}

fn is_rotation(seen: [Sighting], one: Sighting) -> Bool {
  if not is_log(seen, one.file) { return false }
  home = deciding_path(seen, one.file)
  if previous(seen, one) is some(before) and before.file != one.file {
    if deciding_path(seen, before.file) == home { return true }
  }

  written = seen.filter(other => {
    other.slot.process == one.slot.process and other.number < one.number and other.is_writable
  })

  one.is_writable
    and written.all(other => other.file != one.file)
    and written.any(other => deciding_path(seen, other.file) == home)
}

test "a replaced log is a rotation in whichever slot it lands, and nothing else is" (_run: Int) {
  // Each file is first seen at a path that others share, and may then be moved aside.
  var homes = Map<FileId, Text>()
  seen = draw_sightings(file => {
    if homes.has(file) and Sim.below(3) == 2 { return "/bbs/old.{file.inode}.{file.born else 0}" }
    homes.get_or_insert(file, sim.one_of(log_paths + [data_path]))
  })

  recorded = record(seen)
  policy = Policy.new(recorded, places(), [])
  var found = Set<(Slot, Size)>()
  for slot, stays in recorded.slots {
    for at, judgment in policy.judge(slot, stays) {
      if judgment.verdict is :rotation { found.add((slot, stays[at].first.number)) }
    }
  }

  rotations = seen.filter(one => begins_stay(seen, one) and is_rotation(seen, one))
  expect found == Set.of(rotations.map(one => (one.slot, one.number)))
}

// Two logs are archived under one name in turn, and a sample sees only the first there.
test "a path that a file has only now makes no rotation" {
  first = born_at(1, replaced(stay(11, ["/var/log/errors", "/bbs/archive"], 1, 2)))
  second = born_at(2, stay(12, ["/var/log/calls"], 3, 4))
  var recorded = history_of([:stay(first), :stay(second)])
  moved: Map<FileId, Text> = Map.of_pairs([(second.occupant.file, "/bbs/archive")])
  recorded.add_survey(history.Survey { moved, unexamined: Map() })
  expect review(recorded, Policy.new(recorded, places(), [])).rotations == 0
}
