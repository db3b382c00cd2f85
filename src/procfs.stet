// Reads processes and their threads from /proc. They keep running meanwhile, so anything may vanish
// or change between two calls.
import io
import system
import ./samples { ProcessId }

// `thread` is one that's still running, since one that's exiting lists no descriptors.
pub data Status { id: ProcessId, parent: Size, name: Text, thread: Size }

pub type Presence = running(Status) | gone | unreadable

// How often to look again at a process whose threads come and go while it's being read.
pub const max_thread_tries = 3

// PF_EXITING, which a thread has from before it closes its descriptors, and keeps as a zombie.
const exiting_flag = 4

pub fn pids() -> List<Size> { numbers_in("/proc") }

pub fn descriptor_numbers(thread: Size) -> List<Size> { numbers_in("/proc/{thread}/fd") }

fn numbers_in(folder: Path) -> List<Size> {
  io.list_names(folder).filter_map(name => parse_size(name))
}

fn parse_size(digits: [u8]) -> Size? { Size.of(try digits.to_int()) }

data Stat { name: Text, parent: Size, started: Size, is_exiting: Bool }

// Reads a thread's stat file. The name is in parentheses, and may have spaces and parentheses too.
fn parse_stat(line: [u8]) -> Stat? {
  (head, tail) = line.cut_last(')')
  name = system.decode_file_name(try head.cut('(').1)

  // These are numbered from 3 in proc(5).
  fields = (try tail).words().list()
  parent = try parse_size(try fields.get(1))
  flags = try parse_size(try fields.get(6))
  started = try parse_size(try fields.get(19))
  Stat { name, parent, started, is_exiting: (flags & exiting_flag) != 0 }
}

fn has_vanished(folder: Path) -> Bool {
  not (io.exists(folder) catch _ { true })
}

fn read_stat(folder: Path) -> Stat? {
  parse_stat(io.read("{folder}/stat") catch _ { return none })
}

pub fn presence(pid: Size) -> Presence {
  folder: Path = "/proc/{pid}"
  var exited = List<Size>()
  for _ in 0..max_thread_tries {
    Stat { name, parent, started, is_exiting } = read_stat(folder) else break
    status = Status { id: ProcessId { pid, started }, parent, name, thread: pid }
    if not is_exiting { return :running(status) }

    // A process can outlive its first thread. Any thread may start another before it exits, so the
    // process is gone only once a listing has no new ones.
    threads = (numbers_in("{folder}/task") catch _ { break }).filter(one => not exited.has(one))
    if threads.is_empty() { return :gone }
    for thread in threads {
      task: Path = "{folder}/task/{thread}"
      match read_stat(task) {
        some(stat) => if not stat.is_exiting { return :running(Status { ..status, thread }) }
        none => if not has_vanished(task) { return :unreadable }
      }

      exited.push(thread)
    }
  }

  if has_vanished(folder) { :gone } else { :unreadable }
}
