import file_details
import system { FakeDisk }
import ./examples { board, stat_line }

with Fs, Disk, FileInfo, FileControl = FakeDisk.new()

test "a process's name can't be mistaken for its other fields" {
  name = each("bbs", "", "a b", ") Z 9 (", "two\nlines")
  expect parse_stat(40, stat_line(board, 1, name))
    == :running(Status { id: board, parent: 1, name })
}

test "a process that's exiting is gone, unless it has threads that still run" {
  zombie =
    stat_line(board, 1, "bbs").replace(") S", each(") Z", ") R")).replace("4194304", "4194308")
  expect parse_stat(40, zombie) == :gone
  expect parse_stat(40, zombie.replace("20 0 1 0", "20 0 2 0")) == :unreadable
}

test "a process that can't be read isn't gone" {
  expect presence(40) == :gone
  Fs.files["/proc/40/stat"] = "40 (bbs) S".bytes
  expect presence(40) == :unreadable
}

test "a descriptor gives its file's path, and whether it can be written" {
  (flags, is_writable) = each(("0100000", false), ("0102001", true), ("02100002", true))
  Fs.files["/bbs/1.msg"] = []
  Fs.files["/proc/40/fdinfo/2"] = "pos:\t0\nflags:\t{flags}\n".bytes
  io.make_folders("/proc/40/fd")
  file_details.make_symlink("/bbs/1.msg", "/proc/40/fd/2")

  :holds(occupant, path) = read_descriptor(40, 2) else panic("descriptor 2 is open")
  expect path == "/bbs/1.msg" and occupant.kind == :file and occupant.is_writable == is_writable
  expect read_descriptor(40, 3) == :closed

  Fs.denied = ["/proc/40/fdinfo/2"]
  expect read_descriptor(40, 2) == :unreadable
}
