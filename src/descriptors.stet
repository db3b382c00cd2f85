// Reads a thread's descriptors from /proc. The thread keeps running meanwhile, so a descriptor may
// be closed or reopened between any two calls.
import file_details
import io
import system
import unix { Metadata }
import ./fdinfo { FdInfo }
import ./identity { FileId, Inode }
import ./leases { Leases }
import ./procfs
import ./samples { Kind, Occupant, Reading }

// Returns none if they can't be listed, as for another user's process.
pub fn read_all(thread: Size) -> Map<Size, Reading>? {
  numbers = procfs.descriptor_numbers(thread) catch _ { return none }
  var leases = Leases.kept_fresh()
  Map.of(numbers, descriptor => (descriptor, read_descriptor(thread, descriptor, edit leases)))
}

// A `doubtful` reading lacks a path or a time of birth, or has flags that may be another file's.
// That may be all there is to know, or the descriptor may have changed and changed back.
// An `unnamed` file showed no path, though it wasn't removed. It can only be opened through the
// descriptor, which may be switching to a leased file, so that waits until the descriptor is
// steady.
type Attempt = certain(Reading) | doubtful(Reading) | unnamed(Inode) | spoiled

// A board would have to change a descriptor at the same step of this many attempts in a row.
const repeats_to_believe = 8

// An unnamed file can take two such runs, which leaves a run's worth of tries to be spoiled.
const max_tries = 3 * repeats_to_believe

// Stet follows a link in /proc in several steps, and denies it if the descriptor comes or goes
// between them. So no failure is final.
fn read_descriptor(thread: Size, descriptor: Size, edit leases: Leases) -> Reading {
  var previous = Attempt.spoiled, repeats = 0, steady: Inode? = none
  for _ in 0..max_tries {
    attempt = try_descriptor(thread, descriptor, steady, edit leases) catch e {
      if e is io.Error(failure) and failure.reason is :missing {
        :certain(:closed)
      } else {
        :spoiled
      }
    }

    repeats = if attempt == previous { repeats + 1 } else { 1 }
    match attempt {
      :certain(reading) => return reading
      :doubtful(reading) if repeats == repeats_to_believe => return reading
      :unnamed(file) if repeats == repeats_to_believe => steady = file
      :doubtful(_) | :unnamed(_) | :spoiled => previous = attempt
    }
  }

  :unreadable
}

// The descriptor or its file changed during an attempt.
type Changed {}

// Each fact takes a call of its own, so these steps have to stay in order. It fails with `missing`
// only if the descriptor is closed.
fn try_descriptor(thread: Size, descriptor: Size, steady: Inode?, edit leases: Leases) -> Attempt {
  // 1. Learn the target, and then its path and the descriptor's flags.
  var probe = Probe.start(thread, descriptor) else return :certain(:closed)
  inode = Inode.of(probe.target)

  // 2. Open the file for its time of birth, but only once it's known to have no lease. With no path
  // it's opened through the descriptor, which mustn't have moved on to a file that has one.
  if probe.is_harmless_to_open(edit leases) {
    if probe.naming is not :named(_) { probe.check_target() }
    if probe.naming is :unsure and steady != inode { return :unnamed(inode) }
    probe.open()
  }

  // 3. Check the target after all else that asks /proc, or one file's facts could go to another.
  probe.check_target()
  probe.conclusion()
}

// What one attempt has learned. `target` is what the descriptor led to at first, and each later
// fact is checked against it. While the file is `held` open, no other can be given its inode.
type Probe {
  link: Path,
  info_path: Path,
  target: Metadata,
  naming: Naming,
  info: FdInfo,
  held: io.File? = none,
}

// Returns none if the descriptor is closed.
fn Probe.start(thread: Size, descriptor: Size) -> Probe? {
  link = system.any_path("/proc/{thread}/fd/{descriptor}")
  info_path: Path = "/proc/{thread}/fdinfo/{descriptor}"
  target = try file_details.metadata(link, true)
  naming = naming_of(link, target)
  info = FdInfo.read(info_path)
  Probe { link, info_path, target, naming, info }
}

// Opening a modem or a pipe would disturb the board, and so would breaking a lease.
fn Probe.is_harmless_to_open(self, edit leases: Leases) -> Bool {
  if @target.kind is not :file or @info.shows_write_lease() { return false }
  @info.would_show_lease_on(@target) or not leases.has(@target)
}

fn Probe.check_target(self) {
  is_same = file_details.metadata(@link, true) is some(now) and now.is_same_file(@target)
  if not is_same { fail Changed {} }
}

// A file that the watch may not read is left unopened.
fn Probe.open(edit self) {
  // This isn't `open_regular_file`, which prints a warning if a link appears just as it looks.
  @held = io.open(if @naming is :named(path) { system.any_path(path) } else { @link }) catch e {
    if e.reason is not :denied { fail Changed {} }

    // Only a denial of the file's own path is sure to be a matter of permission.
    if @naming is :nameless { @naming = :unsure }
    none
  }

  // The flags that were read before may be those of a removed file that had the same inode.
  @info = FdInfo.read(@info_path)
}

fn Probe.conclusion(self) -> Attempt {
  inode = Inode.of(@target)
  file = if @held is some(opened) { FileId.of(opened) } else { FileId.without_birth(inode) }
  if file.to_inode() != inode { fail Changed {} }

  is_writable = @info.allows_writing() else fail Changed {}
  occupant = Occupant { kind: kind_of(@target.kind), file, is_writable }
  reading = Reading.holds(occupant, if @naming is :named(path) { some(path) } else { none })
  is_certain = @naming is not :unsure and @info.may_describe(@target)
  if is_certain { :certain(reading) } else { :doubtful(reading) }
}

table kind_of(kind: system.FileKind) -> Kind {
  :file                         => :file
  :folder                       => :folder
  :pipe                         => :pipe
  :socket                       => :socket
  :char_device or :block_device => :device
  :link or :unknown             => :other
}

// A `nameless` target is sure to have no path. An `unsure` one showed none, but a change to the
// descriptor could explain that.
type Naming = named(Text) | nameless | unsure

fn naming_of(link: Path, target: Metadata) -> Naming {
  is_removed = target.links == 0
  FileInfo.forget_causes()
  path = io.real_path(link) catch e {
    // For an open descriptor with no name, it's Stet that says `missing`, and not the system.
    has_no_name = e.reason is :missing and FileInfo.take_cause(e.reason) is none
    return if is_removed or (has_no_name and may_be_nameless(target)) { :nameless } else { :unsure }
  }

  if is_named(path, target) { :named(path) } else if is_removed { :nameless } else { :unsure }
}

// Only its mode tells an unnamed pipe from most named ones.
fn may_be_nameless(target: Metadata) -> Bool {
  target.kind is :socket | :unknown or (target.kind is :pipe and target.mode == 0o600)
}

fn is_named(path: Str, target: Metadata) -> Bool {
  named = file_details.metadata(system.any_path(path), false) catch _ { return false }
  named is some(found) and found.is_same_file(target)
}
