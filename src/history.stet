// The history file, which has one JSON entry on each line and is only ever added to.
import io
import json { Json }
import system
import ./identity { FileId }
import ./samples { ProcessId, Slot, Stamp }
import ./stays { Stay }

// The first sample that couldn't read a descriptor, or with none, any of the process's.
pub data BlindSpot { process: ProcessId, program: Text, descriptor: Size? = none, stamp: Stamp }

// A child whose first sample also had its parent, under the same name.
pub data Fork { child: ProcessId, parent: ProcessId, noticed: Stamp }

// A --name that no process had in any sample. These are written as the watch ends.
pub data Unmatched { name: Text }

// A stay is written again whenever there's more to say of it, and its latest entry counts.
pub type Entry =
  | started(Stamp)
  | stay(Stay)
  | blind_spot(BlindSpot)
  | stopped(Stamp)
  | fork(Fork)
  | unmatched(Unmatched)

pub Entry is Json {
  tag = :member("type")
  is_saved = true
}

pub fn encode(entries: [Entry]) -> Text { entries.map(entry => "{json.encode(entry)}\n").join("") }

// What a look through the data found. `moved` has a data path for each sampled file that's there,
// but at none of its sampled data paths. `unexamined` has the paths that could hide another, and
// so could `stray_links`, which lead to folders that no place covers.
pub data Survey {
  moved: Map<FileId, Text>,
  unexamined: Map<Text, system.FsError>,
  stray_links: List<Text> = [],
}

// `paths` has every path that a file with a time of birth was seen under, in any slot or by a
// survey. `forks` are by child. `started` is the first sample and `stopped` the last, which is none
// if the watch is still running or was killed. `unexamined` and `stray_links` come from no history
// file, and are empty until `add_survey` brings them from a look through the data.
pub type History {
  pub readonly slots: Map<Slot, List<Stay>>,
  pub readonly paths: Map<FileId, List<Text>>,
  pub readonly forks: Map<ProcessId, Fork>,
  pub readonly blind_spots: List<BlindSpot>,
  pub readonly unmatched: List<Unmatched>,
  pub readonly started: Stamp,
  pub readonly stopped: Stamp?,
  pub readonly unexamined: Map<Text, system.FsError> = Map(),
  pub readonly stray_links: List<Text> = [],
}
  claim every slot, stays in @slots { are_in_order(slot, stays) }
  claim every child, fork in @forks { fork.child == child }

  // Each stay of a file with a time of birth has all of that file's paths, in the one order.
  claim every _, stays in @slots {
    every stay in stays { has_all_paths(@paths, stay) }
  }

// They're all in this slot, and each was seen to end before the next one's first sample.
pub spec fn are_in_order(slot: Slot, stays: [Stay]) -> Bool {
  (every stay in stays { stay.slot == slot and stay.first.number <= stay.last.number })
    and every at in 1..stays.size {
      stays[at - 1].ending is not none and stays[at - 1].last.number < stays[at].first.number
    }
}

spec fn has_all_paths(paths: Map<FileId, List<Text>>, stay: Stay) -> Bool {
  if shares_paths(stay) { paths.get(stay.occupant.file) == stay.paths }
}

// A history that's being read. So far, a stay has only the paths that came before its last entry.
type Loader {
  slots: Map<Slot, List<Stay>> = Map(),
  paths: Map<FileId, List<Text>> = Map(),
  forks: Map<ProcessId, Fork> = Map(),
  blind_spots: List<BlindSpot> = [],
  unmatched: List<Unmatched> = [],
  started: Stamp? = none,
  stopped: Stamp? = none,
}
  claim every slot, stays in @slots { are_in_order(slot, stays) }
  claim every child, fork in @forks { fork.child == child }
  claim every _, stays in @slots {
    every stay in stays { has_first_paths(@paths, stay) }
  }

spec fn has_first_paths(paths: Map<FileId, List<Text>>, stay: Stay) -> Bool {
  if shares_paths(stay) {
    paths.get(stay.occupant.file) is some(known) and stay.paths.is_prefix_of(known)
  }
}

pub data Damaged { line_number: Int }

pub Damaged is Shown {
  fn text(self) -> LogLine {
    "that isn't a history, or it's damaged at line {@line_number}"
  }
}

// Returns false if the stay can't follow what's already known of its slot.
fn add_stay(edit known: List<Stay>, take stay: Stay) -> Bool {
  // It's refused only if it's out of order, and replaces only an earlier entry of the same stay.
  spec kept = if (old known).last() is some(latest)
      and latest.ending is none
      and (latest.first, latest.occupant) == old (stay.first, stay.occupant) {
    (old known)[..old known.size - 1]
  } else {
    old known
  }

  claim known == if result { kept + [old stay] } else { old known }
  claim if are_in_order(old stay.slot, kept + [old stay]) { result }

  if stay.last.number < stay.first.number { return false }
  if known.last() is some(latest) {
    if latest.ending is none {
      if stay.first != latest.first or stay.occupant != latest.occupant { return false }
      _ = known.pop()
    } else if stay.first.number <= latest.last.number {
      return false
    }
  }

  known.push(stay)
  true
}

// Without a time of birth, another stay's paths could be those of a file that only had this inode.
fn shares_paths(stay: Stay) -> Bool {
  stay.occupant.kind is :file and stay.occupant.file.born is not none
}

spec fn differ_only_in_paths(one: Stay, other: Stay) -> Bool {
  one == Stay {
    ..other,
    paths: one.paths,
    later_path_count: one.later_path_count,
    has_current_path: one.has_current_path,
  }
}

// A child that inherits a log after it was moved or removed is never seen with the log's own path.
fn Loader.with_earlier_paths(edit self, take stay: Stay) -> Stay {
  claim differ_only_in_paths(result, old stay) and has_first_paths(@paths, result)

  // It keeps its own paths, and gets others only from the same file.
  claim every path in old stay.paths { result.paths.has(path) }
  claim if not shares_paths(old stay) { result == old stay }
  claim every path in result.paths {
    (old stay).paths.has(path)
      or ((old @paths).get(result.occupant.file) is some(had) and had.has(path))
  }

  if not shares_paths(stay) { return stay }
  edit known = @paths.get_or_insert(stay.occupant.file, [])
  for path in stay.paths { known.push_unique(path) }
  Stay { ..stay, paths: known }
}

// A draft may only be seen among the data after it was closed.
fn add_later_paths(edit stays: [Stay], paths: Map<FileId, List<Text>>) {
  proved require every stay in stays { has_first_paths(paths, stay) }
  claim every stay in stays { has_all_paths(paths, stay) }
  claim every at, stay in stays { differ_only_in_paths(stay, (old stays)[at]) }

  // The paths that a stay had by its end can still be told from the later ones.
  claim every at, was in old stays {
    if shares_paths(was) { stays[at].paths_by_its_end() == was.paths } else { stays[at] == was }
  }

  for edit stay in stays {
    if not shares_paths(stay) { continue }
    known = paths.get(stay.occupant.file) else panic("each file is noted as its stay is read")
    later = known[stay.paths.size..]
    stay.paths.extend(later)
    stay.later_path_count = later.size
  }
}

fn Loader.finish(take self, started: Stamp) -> History {
  // Nothing that was read is dropped.
  claim result.forks == old @forks and result.blind_spots == old @blind_spots
  claim result.unmatched == old @unmatched and result.stopped == old @stopped
  claim result.started == started
  claim every slot, stays in old @slots {
    result.slots.get(slot) is some(loaded)
      and loaded.size == stays.size
      and every at, stay in stays { differ_only_in_paths(loaded[at], stay) }
  }

  var slots = take @slots
  for _, edit stays in slots { add_later_paths(edit stays, @paths) }
  History {
    slots,
    paths: @paths,
    forks: @forks,
    blind_spots: @blind_spots,
    unmatched: @unmatched,
    started,
    stopped: @stopped,
  }
}

// Returns false if the entry can't follow what's already known.
fn Loader.add(edit self, take entry: Entry) -> Bool {
  // An entry adds what it says, and leaves the rest as it was.
  claim @started == if old entry is :started(stamp) { some(stamp) } else { old @started }
  claim @stopped == if old entry is :stopped(stamp) { some(stamp) } else { old @stopped }
  claim @blind_spots
    == if old entry is :blind_spot(spot) { old @blind_spots + [spot] } else { old @blind_spots }
  claim @unmatched
    == if old entry is :unmatched(name) { old @unmatched + [name] } else { old @unmatched }
  claim every child: ProcessId {
    @forks.get(child)
      == if old entry is :fork(fork) and fork.child == child {
        some(fork)
      } else {
        (old @forks).get(child)
      }
  }

  claim every slot: Slot {
    if old entry is :stay(written) and written.slot == slot {
      if result {
        @slots.get(slot)?.last() is some(stay) and differ_only_in_paths(stay, written)
      }
    } else {
      @slots.get(slot) == (old @slots).get(slot)
    }
  }

  match take entry {
    :started(stamp) => @started = stamp
    :stay(written) => {
      stay = @with_earlier_paths(written)
      edit known = @slots.get_or_insert(stay.slot, [])
      return add_stay(edit known, stay)
    }
    :fork(fork) => @forks[fork.child] = fork
    :blind_spot(spot) => @blind_spots.push(spot)
    :unmatched(name) => @unmatched.push(name)
    :stopped(stamp) => @stopped = stamp
  }

  true
}

fn Loader.add_line(edit self, line: [u8], line_number: Int) {
  claim if succeeds { Loader.add returned true }

  text = line.utf8() else fail Damaged { line_number }
  entry = json.try_decode<Entry>(text) else fail Damaged { line_number }
  if (entry is :started(_)) != (line_number == 1) or @stopped is not none {
    fail Damaged { line_number }
  }

  if not @add(entry) { fail Damaged { line_number } }
}

// A last line with no newline is still being written, or was cut short, and is left out.
pub fn load(path: Path) -> History {
  var loader = Loader {}, reader = io.reader(path), line_number = 0
  loop {
    start = reader.position()
    line = reader.read_until('\n') else break
    if reader.position() - start == line.size { break }
    line_number += 1
    loader.add_line(line, line_number)
  }

  started = loader.started else fail Damaged { line_number: 1 }
  loader.finish(started)
}

// A file that has moved gains its new path, after all its others. Nothing else in a stay changes.
pub spec fn has_gained(stay: Stay, was: Stay, moved: Map<FileId, Text>) -> Bool {
  if shares_paths(was) and moved.get(was.occupant.file) is some(now) {
    differ_only_in_paths(stay, was)
      and stay.paths == was.paths + [now]
      and stay.later_path_count == was.later_path_count + 1
      and stay.has_current_path
  } else {
    stay == was
  }
}

spec fn have_gained(stays: [Stay], had: [Stay], moved: Map<FileId, Text>) -> Bool {
  stays.size == had.size and every at, was in had { has_gained(stays[at], was, moved) }
}

// It has all that was sampled, and all that the survey found.
pub spec fn History.combines(self, sampled: History, survey: Survey) -> Bool {
  @forks == sampled.forks
    and @blind_spots == sampled.blind_spots
    and @unmatched == sampled.unmatched
    and @started == sampled.started
    and @stopped == sampled.stopped
    and @unexamined == survey.unexamined
    and @stray_links == survey.stray_links
    and (every slot, _ in @slots { sampled.slots.has(slot) })
    and every slot, had in sampled.slots {
      @slots.get(slot) is some(stays) and have_gained(stays, had, survey.moved)
    }
}

fn add_to_files(edit paths: Map<FileId, List<Text>>, moved: Map<FileId, Text>) {
  claim every file, had in old paths {
    paths.get(file) == if moved.get(file) is some(now) { had + [now] } else { had }
  }

  for file, edit known in paths {
    if moved.get(file) is some(now) { known.push(now) }
  }
}

fn add_to_stays(edit stays: [Stay], moved: Map<FileId, Text>) {
  claim have_gained(stays, old stays, moved)

  for edit stay in stays {
    if not shares_paths(stay) { continue }
    now = moved.get(stay.occupant.file) else continue
    stay.paths.push(now)
    stay.later_path_count += 1
    stay.has_current_path = true
  }
}

pub fn History.add_survey(edit self, survey: Survey) {
  claim @combines(old self, survey)

  add_to_files(edit @paths, survey.moved)
  for slot, edit stays in @slots {
    invariant every past, had in old @slots {
      _rest.has(past)
        or (@slots.get(past) is some(done)
          and have_gained(done, had, survey.moved)
          and are_in_order(past, done)
          and every stay in done { has_all_paths(@paths, stay) })
    }

    spec before = stays
    add_to_stays(edit stays, survey.moved)
    prove are_in_order(slot, stays)
    prove every at, stay in stays { has_all_paths(@paths, stay) } by {
      prove has_all_paths(old @paths, before[at])
    }
  }

  @unexamined = survey.unexamined
  @stray_links = survey.stray_links
}

// The oldest process comes first.
pub fn History.sorted_slots(self) -> List<Slot> {
  claim is_permutation(result, @slots.keys())

  @slots.keys().sorted_by(slot => (slot.process.started, slot.process.pid, slot.descriptor))
}

pub fn History.stays_in(self, slot: Slot) -> [Stay] { @slots.get(slot) else [] }
