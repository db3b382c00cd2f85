import system { FakeDisk }
import ./examples { board, stat_line, thread_line }

with Fs, Disk, FileInfo, FileControl = FakeDisk.new()

test "a process's name can't be mistaken for its other fields" {
  name = each("bbs", "", "a b", ") Z 9 (", "two\nlines")
  Fs.files["/proc/40/stat"] = stat_line(board, 1, name).bytes
  expect presence(40) == :running(Status { id: board, parent: 1, name, thread: 40 })
}

test "a process that's exiting is gone, unless it has threads that may still run" {
  running = stat_line(board, 1, "bbs")
  zombie = thread_line(running, 1, false).replace(") S", each(") Z", ") R"))
  for folder in ["/proc/40", "/proc/40/task/40"] { Fs.files["{folder}/stat"] = zombie.bytes }
  expect presence(40) == :gone

  Fs.files["/proc/40/task/41/stat"] = running.bytes
  expect presence(40) == :running(Status { id: board, parent: 1, name: "bbs", thread: 41 })

  Fs.denied = [each("/proc/40/task", "/proc/40/task/41/stat")]
  expect presence(40) == :unreadable
}

test "a process that can't be read isn't gone" {
  expect presence(40) == :gone
  Fs.files["/proc/40/stat"] = "40 (bbs) S".bytes
  expect presence(40) == :unreadable
}
