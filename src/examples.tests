// Small values that several modules' tests share.
import ./history { BlindSpot, Entry, Fork }
import ./identity { FileId }
import ./roles { Place }
import ./samples { Occupant, ProcessId, ProcessSample, Reading, Sample, Slot, Stamp }
import ./stays { Ending, Stay }

pub const board = ProcessId { pid: 40, started: 7 }

// Sample n is taken n seconds into 1970.
pub fn stamp(number: Size) -> Stamp { Stamp { number, time: Moment.from_seconds(number) } }

pub fn file(inode: Int) -> Occupant {
  Occupant { kind: :file, file: FileId { device: 1, inode }, is_writable: true }
}

// A sample in which the board's descriptor 2 reads this way.
pub fn sample(number: Size, reading: Reading) -> Sample {
  var processes = Map<ProcessId, ProcessSample>(), descriptors = Map<Size, Reading>()
  if reading is :holds(_, _) { descriptors[2] = reading }
  match reading {
    :holds(_, _) | :closed => processes[board] = ProcessSample {
      name: "bbs",
      parent: 1,
      descriptors,
    }
    :unreadable => processes[board] = ProcessSample { name: "bbs", parent: 1, descriptors: none }
    :exited => {}
  }

  Sample { stamp: stamp(number), processes }
}

pub fn stay(
  inode: Int,
  paths: [Str],
  first: Size = 1,
  last: Size = 1,
  descriptor: Size = 2,
) -> Stay {
  Stay {
    slot: Slot { process: board, descriptor },
    program: "bbs",
    occupant: file(inode),
    paths: paths.map(path => copy path),
    first: stamp(first),
    last: stamp(last),
  }
}

// The same stay, found to be over at the next sample.
pub fn replaced(earlier: Stay) -> Stay {
  Stay { ..earlier, ending: Ending { cause: :replaced, noticed: stamp(earlier.last.number + 1) } }
}

pub fn closed(earlier: Stay) -> Stay {
  Stay { ..earlier, ending: Ending { cause: :closed, noticed: stamp(earlier.last.number + 1) } }
}

pub fn exited(earlier: Stay) -> Stay {
  Stay { ..earlier, ending: Ending { cause: :exited, noticed: stamp(earlier.last.number + 1) } }
}

pub fn held_by(pid: Size, program: Str, take held: Stay) -> Stay {
  held.slot.process.pid = pid
  Stay { ..held, program }
}

pub fn born_at(born: Int?, take held: Stay) -> Stay {
  held.occupant.file.born = born
  held
}

pub fn read_only(take held: Stay) -> Stay {
  held.occupant.is_writable = false
  held
}

pub fn written(stays: [Stay]) -> List<Entry> { stays.map(one => Entry.stay(one)) }

// The entries of these stays, and then the end of the watch.
pub fn finished(stays: [Stay], last: Size = 9) -> List<Entry> {
  written(stays) + [Entry.stopped(stamp(last))]
}

pub fn blind_spot(descriptor: Size?, number: Size = 2, program: Str = "bbs") -> Entry {
  :blind_spot(BlindSpot { process: board, program, descriptor, stamp: stamp(number) })
}

pub fn forked(child: Size, parent: Size, number: Size) -> Entry {
  :fork(Fork {
    child: ProcessId { ..board, pid: child },
    parent: ProcessId { ..board, pid: parent },
    noticed: stamp(number),
  })
}

pub fn places() -> List<Place> {
  [
    Place { path: "/bbs", role: :data },
    Place { path: "/bbs/error.log", role: :log },
    Place { path: "/var/log", role: :log },
  ]
}

// The contents of /proc/PID/stat, as far as the start time and a little beyond.
pub fn stat_line(id: ProcessId, parent: Int, name: Str) -> Text {
  "{id.pid} ({name}) S {parent} 1 1 0 -1 4194304 142 0 1 0 0 0 0 0 20 0 1 0 {id.started} 2990080\n"
}

// The same line for one of several threads, which may have begun to exit.
pub fn thread_line(line: Str, thread_count: Int, is_running: Bool) -> Text {
  flags = if is_running { "4194304" } else { "4194308" }
  line.replace("20 0 1 0", "20 0 {thread_count} 0").replace("4194304", flags)
}
