// Finds the board's processes, and samples them.
import error
import system
import unix
import ./descriptors
import ./procfs { Status }
import ./samples { ProcessId, ProcessSample, Sample, Stamp }

// Linux keeps only this much of a process's name.
const max_name_bytes = 15

// `followed` has the status of each process in the last sample. Each is followed until it exits,
// even if it changes its name or loses its parent, as a daemon does. `unmatched_names` are those
// that no sample has had yet, as they were given.
pub type Board {
  names: List<Text>,
  followed: Map<ProcessId, Status>,
  pub readonly unmatched_names: List<Text> = [],
}

pub fn Board.new(pids: [Size], names: [Text]) -> Board {
  var followed = Map<ProcessId, Status>()
  for pid in pids {
    // /proc answers for a thread too, but doesn't list it, and no child would name it as a parent.
    presence = if procfs.pids().has(pid) { procfs.presence(pid) } else { :gone }
    match presence {
      :running(status) => followed[status.id] = status
      :gone => fail error.other("there's no process {pid}")
      :unreadable => fail error.other("process {pid} can't be read")
    }
  }

  Board {
    names: names.map(name => shortened(name)),
    followed,
    unmatched_names: Set.of(names).keys(),
  }
}

fn shortened(name: Str) -> Text {
  system.decode_file_name(system.raw_name_bytes(name).first_items(max_name_bytes))
}

// A board that's known by name may always start again.
pub fn Board.has_ended(self) -> Bool { @names.is_empty() and @followed.is_empty() }

// Picks out the processes that are named or already followed, and all their descendants.
fn Board.members(self, running: [Status]) -> List<Status> {
  var members = List<Status>(), others = Map<Size, List<Status>>()
  for status in running {
    if @followed.has(status.id) or @names.has(status.name) {
      members.push(status)
    } else {
      others.get_or_insert(status.parent, []).push(status)
    }
  }

  var next = 0
  while next < members.size {
    if others.swap_remove(members[next].id.pid) is some(children) { members.append(children) }
    next += 1
  }

  members
}

pub fn Board.sample(edit self, stamp: Stamp) -> Sample {
  own_pid = Process.pid()
  var running = List<Status>()
  for pid in procfs.pids() {
    if pid != own_pid and procfs.presence(pid) is :running(status) { running.push(status) }
  }

  for member in @members(running) { @followed[member.id] = member }

  var processes = Map<ProcessId, ProcessSample>()
  for id, status in @followed {
    if sample_process(status) is some(process) { processes[id] = process }
  }

  @followed.retain((id, _) => processes.has(id))
  @unmatched_names.retain(name => {
    kept = shortened(name)
    not processes.any((_, process) => process.name == kept)
  })

  Sample { stamp, processes }
}

// Returns none if the process has exited. That's asked last, so that the descriptors can't be those
// of another process that has been given its pid. The parent is the one that was known before,
// since it may have been sampled and have exited in between.
fn sample_process(known: Status) -> ProcessSample? {
  Status { id, parent, name, .. } = known
  var thread = known.thread
  for _ in 0..procfs.max_thread_tries {
    readings = descriptors.read_all(thread)
    match procfs.presence(id.pid) {
      :running(status) if status.id == id => {
        if status.thread == thread {
          return ProcessSample { name: status.name, parent, descriptors: readings }
        }

        // That thread began to exit, so what it listed may be only a part.
        thread = status.thread
      }
      :running(_) | :gone => return none
      :unreadable => break
    }
  }

  ProcessSample { name, parent, descriptors: none }
}
