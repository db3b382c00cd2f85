// Recognizes a fresh log in whichever slot it lands, from what its process has written before.
import ./history { History }
import ./identity { FileId }
import ./roles { Place, role_of, writes_log }
import ./samples { ProcessId }
import ./stays { Stay }

// The first sample that has a process writing each file that may be a log, and a declared log at
// each path.
pub type Writes { files: Map<(ProcessId, FileId), Size>, log_paths: Map<(ProcessId, Text), Size> }

// The same process had a regular file open for writing before this stay's first sample.
spec fn is_earlier_write(earlier: Stay, stay: Stay) -> Bool {
  earlier.slot.process == stay.slot.process
    and earlier.first.number < stay.first.number
    and earlier.occupant.kind is :file
    and earlier.occupant.is_writable
}

spec fn wrote_same_file(earlier: Stay, stay: Stay) -> Bool {
  is_earlier_write(earlier, stay) and earlier.occupant.file == stay.occupant.file
}

spec fn logged_at_same_path(places: [Place], earlier: Stay, stay: Stay) -> Bool {
  is_earlier_write(earlier, stay)
    and role_of(places, earlier) == :log
    and any path in stay.sampled_paths() { earlier.paths_by_its_end().has(path) }
}

// It's a declared log that its process hasn't written before, at a path where it has written one.
pub spec fn replaces_log(recorded: History, places: [Place], stay: Stay) -> Bool {
  role_of(places, stay) == :log
    and stay.occupant.is_writable
    and (every _, stays in recorded.slots {
      every earlier in stays { not wrote_same_file(earlier, stay) }
    })
    and any _, stays in recorded.slots {
      any earlier in stays { logged_at_same_path(places, earlier, stay) }
    }
}

spec fn may_be_log(places: [Place], stay: Stay) -> Bool {
  role_of(places, stay) == :log or stay.occupant.file.born is none
}

fn keep_earliest<K: Key + Copy>(edit firsts: Map<K, Size>, key: K, number: Size) {
  from key

  edit first = firsts.get_or_insert(key, number)
  first = min(first, number)
}

fn Writes.add(edit self, places: [Place], stay: Stay) {
  claim every later: Stay {
    @has_written(later)
      == ((old self).has_written(later)
        or (wrote_same_file(stay, later) and may_be_log(places, stay)))
  }

  claim every later: Stay {
    @has_logged_there(later)
      == ((old self).has_logged_there(later) or logged_at_same_path(places, stay, later))
  }

  if stay.occupant.kind is not :file or not stay.occupant.is_writable { return }

  // Only a file with no time of birth can be a log in one stay and not in another.
  is_log = writes_log(places, stay)
  if is_log or stay.occupant.file.born is none {
    keep_earliest(edit @files, (stay.slot.process, stay.occupant.file), stay.first.number)
  }

  if not is_log { return }
  for done, path in stay.paths_by_its_end() {
    invariant every later: Stay {
      every other in later.paths {
        key = (later.slot.process, other)
        is_before(@log_paths.get(key), later)
          == (is_before((old @log_paths).get(key), later)
            or (is_earlier_write(stay, later) and stay.paths_by_its_end()[..done].has(other)))
      }
    }

    keep_earliest(edit @log_paths, (stay.slot.process, path), stay.first.number)
  }
}

// It has noted these stays, and no others.
spec fn Writes.sums_up(self, places: [Place], added: [Stay]) -> Bool {
  every later: Stay {
    @has_written(later)
        == (any stay in added { wrote_same_file(stay, later) and may_be_log(places, stay) })
      and @has_logged_there(later)
        == (any stay in added { logged_at_same_path(places, stay, later) })
  }
}

pub fn Writes.new(recorded: History, places: [Place]) -> Writes {
  claim every _, stays in recorded.slots {
    every stay in stays {
      result.is_rotation(places, stay) == replaces_log(recorded, places, stay)
    }
  }

  var writes = Writes { files: Map(), log_paths: Map() }
  spec var added = List<Stay>()
  for _, stays in recorded.slots {
    invariant writes.sums_up(places, added)
    invariant every stay in added { recorded.stays_in(stay.slot).has(stay) }
    invariant every slot, past in recorded.slots {
      _rest.has(slot) or every stay in past { added.has(stay) }
    }

    for at, stay in stays {
      invariant writes.sums_up(places, added + stays[..at])

      writes.add(places, stay)
    }

    spec added += stays
  }

  writes
}

fn is_before(first: Size?, stay: Stay) -> Bool {
  first is some(number) and number < stay.first.number
}

fn Writes.has_written(self, stay: Stay) -> Bool {
  is_before(@files.get((stay.slot.process, stay.occupant.file)), stay)
}

fn Writes.has_logged_there(self, stay: Stay) -> Bool {
  stay.sampled_paths().any(path => is_before(@log_paths.get((stay.slot.process, path)), stay))
}

pub fn Writes.is_rotation(self, places: [Place], stay: Stay) -> Bool {
  writes_log(places, stay) and not @has_written(stay) and @has_logged_there(stay)
}
