// Reads processes and their descriptors from /proc. The processes keep running meanwhile, so
// anything may vanish or change between two calls.
import file_details
import io
import system
import unix { Metadata }
import ./samples { FileId, Kind, Occupant, ProcessId, Reading }

// `thread` is one that's still running, since one that's exiting lists no descriptors.
pub data Status { id: ProcessId, parent: Size, name: Text, thread: Size }

pub type Presence = running(Status) | gone | unreadable

// How often to read something that changes while it's being read.
pub const max_attempts = 3

// PF_EXITING, which a thread has from before it closes its descriptors, and keeps as a zombie.
const exiting_flag = 4

pub fn pids() -> List<Size> { numbers_in("/proc") }

fn numbers_in(folder: Path) -> List<Size> {
  io.list_names(folder).filter_map(name => parse_size(name))
}

fn parse_size(digits: [u8]) -> Size? { Size.of(try digits.to_int()) }

data Stat { name: Text, parent: Size, started: Size, is_exiting: Bool }

// Reads a thread's stat file. The name is in parentheses, and may have spaces and parentheses too.
fn parse_stat(line: [u8]) -> Stat? {
  (head, tail) = line.cut_last(')')
  name = system.decode_file_name(try head.cut('(').1)

  // These are numbered from 3 in proc(5).
  fields = (try tail).words().list()
  parent = try parse_size(try fields.get(1))
  flags = try parse_size(try fields.get(6))
  started = try parse_size(try fields.get(19))
  Stat { name, parent, started, is_exiting: (flags & exiting_flag) != 0 }
}

fn is_gone(folder: Path) -> Bool {
  not (io.exists(folder) catch _ { true })
}

fn read_stat(folder: Path) -> Stat? {
  parse_stat(io.read("{folder}/stat") catch _ { return none })
}

pub fn presence(pid: Size) -> Presence {
  folder: Path = "/proc/{pid}"
  var exited = List<Size>()
  for _ in 0..max_attempts {
    Stat { name, parent, started, is_exiting } = read_stat(folder) else break
    status = Status { id: ProcessId { pid, started }, parent, name, thread: pid }
    if not is_exiting { return :running(status) }

    // A process can outlive its first thread. Any thread may start another before it exits, so the
    // process is gone only once a listing has no new ones.
    threads = (numbers_in("{folder}/task") catch _ { break }).filter(one => not exited.has(one))
    if threads.is_empty() { return :gone }
    for thread in threads {
      task: Path = "{folder}/task/{thread}"
      match read_stat(task) {
        some(stat) => if not stat.is_exiting { return :running(Status { ..status, thread }) }
        none => if not is_gone(task) { return :unreadable }
      }

      exited.push(thread)
    }
  }

  if is_gone(folder) { :gone } else { :unreadable }
}

// Returns none if they can't be listed, as for another user's process.
pub fn descriptors(thread: Size) -> Map<Size, Reading>? {
  numbers = numbers_in("/proc/{thread}/fd") catch _ { return none }
  Map.of(numbers, descriptor => (descriptor, read_descriptor(thread, descriptor)))
}

fn read_descriptor(thread: Size, descriptor: Size) -> Reading {
  for _ in 0..max_attempts {
    attempt = try_descriptor(thread, descriptor) catch e {
      return if e.reason is :missing { :closed } else { :unreadable }
    }

    if attempt is some(reading) { return reading }
  }

  :unreadable
}

// Returns none if the descriptor changed meanwhile. Each fact takes a call of its own, so each is
// checked against the first, or one file's path could be given to another.
fn try_descriptor(thread: Size, descriptor: Size) -> Reading? {
  link = system.any_path("/proc/{thread}/fd/{descriptor}")
  target = file_details.metadata(link, true) else return :closed
  fdinfo = io.read("/proc/{thread}/fdinfo/{descriptor}")
  is_writable = try allows_writing(fdinfo)
  again = try file_details.metadata(link, true)
  if not again.is_same_file(target) { return none }

  (file, path) = try identify(link, target, fdinfo)
  :holds(Occupant { kind: kind_of(target.kind), file, is_writable }, path)
}

// The low two bits of the flags are O_RDONLY, O_WRONLY or O_RDWR.
fn allows_writing(fdinfo: [u8]) -> Bool? {
  line = try fdinfo.split('\n').first_where(one => one.starts_with("flags:"))
  flags = try (try line.cut(':').1).trim().parse_digits(8)
  (flags & 3) is 1 | 2
}

// A lease is listed as in "lock: 1: LEASE ACTIVE WRITE 40 fe:00:12 0 EOF". One that's being broken
// shows only the kind that it will become.
fn may_have_write_lease(fdinfo: [u8]) -> Bool {
  fdinfo.split('\n').any(line => {
    line.contains(" LEASE ") and not (line.contains(" ACTIVE ") and line.contains(" READ "))
  })
}

table kind_of(kind: system.FileKind) -> Kind {
  :file                         => :file
  :folder                       => :folder
  :pipe                         => :pipe
  :socket                       => :socket
  :char_device or :block_device => :device
  :link or :unknown             => :other
}

pub fn id_of(file: io.File) -> FileId {
  details = file_details.metadata_of(file)
  born = match FileInfo.id_of(file.handle) {
    :ok(identity) => identity.created
    :unsupported => none
    :failed(reason) => fail file.error(reason)
  }

  FileId { device: details.device, inode: details.inode, born }
}

// Returns the target's id and its path. A regular file is opened, which gives its time of birth and
// holds it still. But opening a modem or a pipe would disturb the board, and opening a file that it
// has a write lease on would send it SIGIO.
fn identify(link: Path, target: Metadata, fdinfo: [u8]) -> (FileId, Text?)? {
  numbers = FileId { device: target.device, inode: target.inode }
  if target.kind is not :file or may_have_write_lease(fdinfo) {
    return (numbers, path_by_link(link, target))
  }

  file = file_details.open_regular_file(link) catch e {
    if e.reason is not :denied { return none }
    return (numbers, path_by_link(link, target))
  }

  id = id_of(file)
  if id.device != target.device or id.inode != target.inode { return none }
  :ok(path) = FileInfo.real_path_of(file.handle) else return (id, none)
  (id, confirmed(path, target))
}

fn path_by_link(link: Path, target: Metadata) -> Text? {
  path = io.real_path(link) catch _ { return none }
  confirmed(path, target)
}

// Returns none unless the path leads to this very file.
fn confirmed(path: Str, target: Metadata) -> Text? {
  named = try (file_details.metadata(system.any_path(path), false) catch _ { return none })
  if named.is_same_file(target) { path } else { none }
}
