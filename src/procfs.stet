// Reads processes and their descriptors from /proc. The processes keep running meanwhile, so
// anything may vanish or change between two calls.
import file_details
import io
import system
import unix { Metadata }
import ./samples { FileId, Kind, Occupant, ProcessId, Reading }

pub data Status { id: ProcessId, parent: Size, name: Text }

pub type Presence = running(Status) | gone | unreadable

// How often to read a descriptor that changes while it's being read.
const max_attempts = 3

// PF_EXITING, which a process has from before it closes its descriptors, and keeps as a zombie.
const exiting_flag = 4

pub fn pids() -> List<Size> { io.list_names("/proc").filter_map(name => parse_size(name)) }

fn parse_size(digits: [u8]) -> Size? { Size.of(try digits.to_int()) }

// Reads /proc/PID/stat. The name is in parentheses, and may itself have spaces and parentheses.
fn parse_stat(pid: Size, line: [u8]) -> Presence? {
  (head, tail) = line.cut_last(')')
  name = system.decode_file_name(try head.cut('(').1)

  // These are numbered from 3 in proc(5).
  fields = (try tail).words().list()
  parent = try parse_size(try fields.get(1))
  flags = try parse_size(try fields.get(6))
  threads = try parse_size(try fields.get(17))
  started = try parse_size(try fields.get(19))

  // If only the first thread has exited, the process runs on, but its descriptors aren't listed.
  if (flags & exiting_flag) != 0 {
    return if threads > 1 { :unreadable } else { :gone }
  }

  :running(Status { id: ProcessId { pid, started }, parent, name })
}

pub fn presence(pid: Size) -> Presence {
  line = io.read("/proc/{pid}/stat") catch _ {
    is_there = io.exists("/proc/{pid}") catch _ { true }
    return if is_there { :unreadable } else { :gone }
  }

  parse_stat(pid, line) else :unreadable
}

// Returns none if they can't be listed, as for another user's process.
pub fn descriptors(pid: Size) -> Map<Size, Reading>? {
  names = io.list_names("/proc/{pid}/fd") catch _ { return none }
  numbers = names.filter_map(name => parse_size(name))
  Map.of(numbers, descriptor => (descriptor, read_descriptor(pid, descriptor)))
}

fn read_descriptor(pid: Size, descriptor: Size) -> Reading {
  for _ in 0..max_attempts {
    attempt = try_descriptor(pid, descriptor) catch e {
      return if e.reason is :missing { :closed } else { :unreadable }
    }

    if attempt is some(reading) { return reading }
  }

  :unreadable
}

// Returns none if the descriptor changed meanwhile. Each fact takes a call of its own, so each is
// checked against the first, or one file's path could be given to another.
fn try_descriptor(pid: Size, descriptor: Size) -> Reading? {
  link = system.any_path("/proc/{pid}/fd/{descriptor}")
  target = file_details.metadata(link, true) else return :closed
  is_writable = try allows_writing(io.read("/proc/{pid}/fdinfo/{descriptor}"))
  again = try file_details.metadata(link, true)
  if not again.is_same_file(target) { return none }

  (file, path) = try identify(link, target)
  :holds(Occupant { kind: kind_of(target.kind), file, is_writable }, path)
}

// The low two bits of the flags are O_RDONLY, O_WRONLY or O_RDWR.
fn allows_writing(fdinfo: [u8]) -> Bool? {
  line = try fdinfo.split('\n').first_where(one => one.starts_with("flags:"))
  flags = try (try line.cut(':').1).trim().parse_digits(8)
  (flags & 3) is 1 | 2
}

table kind_of(kind: system.FileKind) -> Kind {
  :file                         => :file
  :folder                       => :folder
  :pipe                         => :pipe
  :socket                       => :socket
  :char_device or :block_device => :device
  :link or :unknown             => :other
}

pub fn id_of(file: io.File) -> FileId {
  details = file_details.metadata_of(file)
  born = match FileInfo.id_of(file.handle) {
    :ok(identity) => identity.created
    :unsupported => none
    :failed(reason) => fail file.error(reason)
  }

  FileId { device: details.device, inode: details.inode, born }
}

// Returns the target's id and its path. A regular file is opened, which gives its time of birth and
// holds it still. Nothing else is, since opening a modem or a pipe would disturb the board.
fn identify(link: Path, target: Metadata) -> (FileId, Text?)? {
  numbers = FileId { device: target.device, inode: target.inode }
  if target.kind is not :file { return (numbers, path_by_link(link, target)) }

  file = file_details.open_regular_file(link) catch e {
    if e.reason is not :denied { return none }
    return (numbers, path_by_link(link, target))
  }

  id = id_of(file)
  if id.device != target.device or id.inode != target.inode { return none }
  :ok(path) = FileInfo.real_path_of(file.handle) else return (id, none)
  (id, confirmed(path, target))
}

fn path_by_link(link: Path, target: Metadata) -> Text? {
  path = io.real_path(link) catch _ { return none }
  confirmed(path, target)
}

// Returns none unless the path leads to this very file.
fn confirmed(path: Str, target: Metadata) -> Text? {
  named = try (file_details.metadata(system.any_path(path), false) catch _ { return none })
  if named.is_same_file(target) { path } else { none }
}
