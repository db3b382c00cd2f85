import system { FakeDisk }
import ./fake_files { show_descriptor }

with Fs, Disk, FileInfo, FileControl = FakeDisk.new()

fn hold_message(flags: Str) { show_descriptor(40, 2, "/bbs/1.msg", flags) }

fn reading_of(descriptor: Size) -> Reading {
  var leases = Leases.kept_fresh()
  read_descriptor(40, descriptor, edit leases)
}

fn attempt_at(descriptor: Size) -> Attempt {
  var leases = Leases.kept_fresh()
  try_descriptor(40, descriptor, none, edit leases)
}

test "a descriptor gives its file's path, and whether it can be written" {
  (flags, is_writable) = each(("0100000", false), ("0102001", true), ("02100002", true))
  hold_message(flags)
  :holds(occupant, path) = reading_of(2) else panic("descriptor 2 is open")
  expect path == "/bbs/1.msg" and occupant.kind == :file and occupant.is_writable == is_writable
  expect reading_of(3) == :closed

  Fs.denied = ["/proc/40/fdinfo/2"]
  expect reading_of(2) == :unreadable
}

// A link in /proc is denied if its descriptor comes or goes while Stet follows it.
test "a denial that passes changes nothing in a reading, whichever calls meet it" {
  hold_message("01")
  at_rest = reading_of(2)
  for _ in 0..each(0..3) { FileInfo.stat.answer_next(:failed(:denied)) }
  for _ in 0..each(0..3) { Disk.real_path.answer_next(:failed(:denied)) }
  expect reading_of(2) == at_rest
}

test "a descriptor that fails every try is unreadable" {
  hold_message("01")
  for _ in 0..max_tries { FileInfo.stat.answer_next(:failed(:denied)) }
  expect reading_of(2) == :unreadable
}

test "a doubtful reading is believed if it lasts" {
  hold_message("01")
  :holds(occupant, _) = reading_of(2) else panic("descriptor 2 is open")
  Fs.files["/proc/40/fdinfo/2"] = "flags:\t01\nino:\t{occupant.file.inode + 1}\n".bytes
  expect attempt_at(2) is :doubtful(_)
  expect reading_of(2) == :holds(occupant, "/bbs/1.msg")
}

test "a file that the watch may not read still has its path" {
  hold_message("01")
  readable = reading_of(2)
  file_details.chmod("/bbs/1.msg", 0o200)
  expect attempt_at(2) == :certain(readable)
}
