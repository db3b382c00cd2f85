// Recognizes a fresh log in whichever slot it lands, from what its process has written before.
import ./history { History }
import ./roles { Place, writes_log }
import ./samples { FileId, ProcessId }
import ./stays { Stay }

// The first sample that has a process writing each file that may be a log, and a declared log at
// each path.
pub type Writes { files: Map<(ProcessId, FileId), Size>, log_paths: Map<(ProcessId, Text), Size> }

fn keep_earliest<K: Key + Copy>(edit firsts: Map<K, Size>, key: K, number: Size) {
  from key

  edit first = firsts.get_or_insert(key, number)
  first = min(first, number)
}

fn Writes.add(edit self, places: [Place], stay: Stay) {
  if stay.occupant.kind is not :file or not stay.occupant.is_writable { return }

  // Only a file with no time of birth can be a log in one stay and not in another.
  is_log = writes_log(places, stay)
  if is_log or stay.occupant.file.born is none {
    keep_earliest(edit @files, (stay.slot.process, stay.occupant.file), stay.first.number)
  }

  if not is_log { return }
  for path in stay.paths_by_its_end() {
    keep_earliest(edit @log_paths, (stay.slot.process, path), stay.first.number)
  }
}

pub fn Writes.new(recorded: History, places: [Place]) -> Writes {
  var writes = Writes { files: Map(), log_paths: Map() }
  for _, stays in recorded.slots {
    for stay in stays { writes.add(places, stay) }
  }

  writes
}

fn is_before(first: Size?, stay: Stay) -> Bool {
  first is some(number) and number < stay.first.number
}

pub fn Writes.is_rotation(self, places: [Place], stay: Stay) -> Bool {
  process = stay.slot.process
  writes_log(places, stay)
    and not is_before(@files.get((process, stay.occupant.file)), stay)
    and stay.paths.any(path => is_before(@log_paths.get((process, path)), stay))
}
