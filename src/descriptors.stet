// Reads a thread's descriptors from /proc. The thread keeps running meanwhile, so a descriptor may
// be closed or reopened between any two calls.
import file_details
import io
import system
import unix { Metadata }
import ./identity { FileId, Inode }
import ./leases { Leases, may_be_write_lease }
import ./procfs
import ./samples { Kind, Occupant, Reading }

// Returns none if they can't be listed, as for another user's process.
pub fn read_all(thread: Size) -> Map<Size, Reading>? {
  numbers = procfs.descriptor_numbers(thread) catch _ { return none }
  var leases = Leases.kept_fresh()
  Map.of(numbers, descriptor => (descriptor, read_descriptor(thread, descriptor, edit leases)))
}

// A `doubtful` reading lacks a path or a time of birth, or has flags that may be another file's.
// That may be all there is to know, or the descriptor may have changed and changed back.
// An `unnamed` file showed no path, though it wasn't removed. It can only be opened through the
// descriptor, which may be switching to a leased file, so that waits until the descriptor is
// steady.
type Attempt = certain(Reading) | doubtful(Reading) | unnamed(Inode) | spoiled

// A board would have to change a descriptor at the same step of this many attempts in a row.
const repeats_to_believe = 8

// An unnamed file can take two such runs, which leaves a run's worth of tries to be spoiled.
const max_tries = 3 * repeats_to_believe

// Stet follows a link in /proc in several steps, and denies it if the descriptor comes or goes
// between them. So no failure is final.
fn read_descriptor(thread: Size, descriptor: Size, edit leases: Leases) -> Reading {
  var previous = Attempt.spoiled, repeats = 0, steady: Inode? = none
  for _ in 0..max_tries {
    attempt = try_descriptor(thread, descriptor, steady, edit leases) catch e {
      if e.reason is :missing { :certain(:closed) } else { :spoiled }
    }

    repeats = if attempt == previous { repeats + 1 } else { 1 }
    match attempt {
      :certain(reading) => return reading
      :doubtful(reading) if repeats == repeats_to_believe => return reading
      :unnamed(file) if repeats == repeats_to_believe => steady = file
      :doubtful(_) | :unnamed(_) | :spoiled => previous = attempt
    }
  }

  :unreadable
}

// Each fact takes a call of its own, so each is checked against the first, or one file's path could
// be given to another. It fails with `missing` only if the descriptor is closed.
fn try_descriptor(thread: Size, descriptor: Size, steady: Inode?, edit leases: Leases) -> Attempt {
  link = system.any_path("/proc/{thread}/fd/{descriptor}")
  info: Path = "/proc/{thread}/fdinfo/{descriptor}"
  target = file_details.metadata(link, true) else return :certain(:closed)
  inode = Inode.of(target)
  var (path, is_certain) = path_by_link(link, target)
  var fdinfo = io.read(info)

  // A regular file is opened, which gives its time of birth. But opening a modem or a pipe would
  // disturb the board, and opening a file that it has a write lease on would send it SIGIO.
  var opened: io.File? = none
  if target.kind is :file and not may_be_leased(target, fdinfo, edit leases) {
    if path is none and not leads_to(link, target) { return :spoiled }
    if not is_certain and steady != inode { return :unnamed(inode) }

    // Only a denial of the file's own path is sure to be a matter of permission. This isn't
    // `open_regular_file`, which prints a warning if a link appears just as it looks.
    opened = io.open(if path is some(name) { system.any_path(name) } else { link }) catch e {
      if e.reason is not :denied { return :spoiled }
      if path is none { is_certain = false }
      none
    }

    // While the file is held open, no other can be given its inode.
    fdinfo = io.read(info)
  }

  if not leads_to(link, target) { return :spoiled }
  file = if opened is some(held) { FileId.of(held) } else { FileId.without_birth(inode) }
  if file.to_inode() != inode { return :spoiled }

  is_writable = allows_writing(fdinfo) else return :spoiled
  reading = Reading.holds(Occupant { kind: kind_of(target.kind), file, is_writable }, path)
  if is_certain and may_describe(fdinfo, target) { :certain(reading) } else { :doubtful(reading) }
}

fn leads_to(link: Path, target: Metadata) -> Bool {
  file_details.metadata(link, true) is some(now) and now.is_same_file(target)
}

fn field_of(fdinfo: [u8], label: Str) -> [u8]? {
  line = try fdinfo.split('\n').first_where(one => one.starts_with(label))
  line[label.size..].trim()
}

fn flags_of(fdinfo: [u8]) -> Int? { (try field_of(fdinfo, "flags:")).parse_digits(8) }

// The low two bits of the flags are O_RDONLY, O_WRONLY or O_RDWR, or 3 for neither kind of access.
fn allows_writing(fdinfo: [u8]) -> Bool? { (try flags_of(fdinfo) & 3) is 1 | 2 }

// O_PATH, which gives no access either, whatever the low bits say.
const path_only_flag = 0o10000000

// A file with a write lease can be read or written only through the descriptor that took it and its
// copies, which all show it. Any other descriptor says nothing about leases.
fn may_be_leased(target: Metadata, fdinfo: [u8], edit leases: Leases) -> Bool {
  if fdinfo.split('\n').any(line => may_be_write_lease(line)) { return true }

  is_targets = field_of(fdinfo, "ino:")?.to_int() == target.inode
  has_access =
    flags_of(fdinfo) is some(flags) and (flags & 3) != 3 and (flags & path_only_flag) == 0
  not (is_targets and has_access) and leases.has(target)
}

// Linux gives the inode from 5.14 on. On a few kinds of disk, it's never the one that `stat` gives.
fn may_describe(fdinfo: [u8], target: Metadata) -> Bool {
  inode = field_of(fdinfo, "ino:") else return true
  inode.to_int() == target.inode
}

table kind_of(kind: system.FileKind) -> Kind {
  :file                         => :file
  :folder                       => :folder
  :pipe                         => :pipe
  :socket                       => :socket
  :char_device or :block_device => :device
  :link or :unknown             => :other
}

// Returns the target's path, and whether that answer is certain.
fn path_by_link(link: Path, target: Metadata) -> (Text?, Bool) {
  is_removed = target.links == 0
  FileInfo.forget_causes()
  path = io.real_path(link) catch e {
    // For an open descriptor with no name, it's Stet that says `missing`, and not the system.
    is_nameless = e.reason is :missing and FileInfo.take_cause(e.reason) is none
    return (none, is_removed or (is_nameless and may_be_nameless(target)))
  }

  if is_named(path, target) { (path, true) } else { (none, is_removed) }
}

// Only its mode tells an unnamed pipe from most named ones.
fn may_be_nameless(target: Metadata) -> Bool {
  target.kind is :socket | :unknown or (target.kind is :pipe and target.mode == 0o600)
}

fn is_named(path: Str, target: Metadata) -> Bool {
  named = file_details.metadata(system.any_path(path), false) catch _ { return false }
  named is some(found) and found.is_same_file(target)
}
