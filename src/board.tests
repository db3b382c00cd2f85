import io
import system { FakeDisk }
import unix { FakeProcess }
import ./examples { stamp, stat_line, thread_line }
import ./fake_files { show_descriptor }
import ./samples { Reading, Slot }

with Fs, Disk, FileInfo, FileControl = FakeDisk.new(), Process = FakeProcess.new()

fn status(pid: Size, parent: Size, name: Str) -> Status {
  Status { id: ProcessId { pid, started: 7 }, parent, name, thread: pid }
}

test "the board is the named processes and their descendants, in whatever order they're listed" {
  board = Board.new([], ["bulletin-board-daemon"])
  running = [
    status(1, 0, "init"),
    status(3, 5, "door"),
    status(5, 9, "session"),
    status(6, 1, "cron"),
    status(9, 1, "bulletin-board-"),
  ]

  expect board.members(running).map(member => member.id.pid) == [9, 5, 3]
}

test "an orphan is still followed, and a process that only has its pid isn't" {
  orphan = status(40, 1, "renamed")
  board = Board { names: [], followed: Map.of_pairs([(orphan.id, status(40, 9, "bbs"))]) }
  expect board.members([orphan]) == [orphan]
  expect board.members([Status { ..orphan, id: ProcessId { pid: 40, started: 8 } }]).is_empty()
}

test "descriptors count only if the same process is still there once they're read" {
  id = examples.board
  known = status(40, 1, "bbs")
  Fs.files["/proc/40/stat"] = stat_line(id, 1, "bbs").bytes
  io.make_folders("/proc/40/fd")
  expect sample_process(known) == ProcessSample { name: "bbs", parent: 1, descriptors: Map() }
  expect sample_process(Status { ..known, id: ProcessId { ..id, started: 6 } }) is none

  Fs.denied = [each("/proc/40/fd", "/proc/40/stat")]
  expect sample_process(known) == ProcessSample { name: "bbs", parent: 1, descriptors: none }
}

test "a child that's orphaned during a sample keeps its parent for that sample" {
  Fs.files["/proc/40/stat"] = stat_line(examples.board, 1, "bbs").bytes
  expect sample_process(status(40, 9, "bbs"))?.parent == 9
}

test "a call that fails during a sample never looks like a close, an exit or another file" {
  Fs.files["/proc/40/stat"] = stat_line(examples.board, 1, "bbs").bytes
  show_descriptor(40, 2, "/bbs/1.msg")

  var board = Board.new([40], [])
  slot = Slot { process: examples.board, descriptor: 2 }
  :holds(occupant, path) = board.sample(stamp(1)).reading(slot) else panic("descriptor 2 is open")
  honest: List<Reading> = [:holds(occupant, path), :holds(occupant, none), :unreadable]

  // Each call fails in turn, alone or along with all that follow it.
  failures = each(1, 99)
  for passing in 0..99 {
    Fs.failing_calls = [passing] + List.filled(failures - 1, 0)
    taken = board.sample(stamp(2)) catch e {
      // Only a failure to list the processes ends the watch.
      expect e.path == "/proc"
      continue
    }

    expect honest.has(taken.reading(slot))
    if Fs.failing_calls.size == failures {
      expect taken.reading(slot) == :holds(occupant, "/bbs/1.msg")
      return
    }
  }

  panic("a sample makes more calls than this tries")
}

// Process 40 is a child of 9, and its threads are numbered from 40. As on Linux, a thread that's
// exiting lists no descriptors.
fn show_threads(are_running: [Bool]) {
  io.remove_tree("/proc")
  Fs.files["/proc/9/stat"] = stat_line(ProcessId { pid: 9, started: 1 }, 1, "listener").bytes
  for at, is_running in are_running {
    thread = 40 + at
    alone = stat_line(ProcessId { pid: thread, started: 7 + at }, 9, "bbs")
    line = thread_line(alone, are_running.size, is_running)
    Fs.files["/proc/40/task/{thread}/stat"] = line.bytes
    if at == 0 { Fs.files["/proc/40/stat"] = line.bytes }

    io.make_folders("/proc/{thread}/fd")
    if is_running { show_descriptor(thread, 2, "/bbs/1.msg") }
  }
}

test "a process is sampled for as long as any of its threads runs, however it's found" {
  are_running = List.filled_by(each(1..=3), _ => each(true, false))
  show_threads(are_running)
  var board = if each(true, false) { Board.new([9], []) } else { Board.new([], ["bbs"]) }
  reading = board.sample(stamp(1)).reading(Slot { process: examples.board, descriptor: 2 })
  if are_running.has(true) {
    expect reading is :holds(_, path) and path == "/bbs/1.msg"
  } else {
    expect reading == :exited
  }
}

test "a followed process has exited exactly when all of its threads have" {
  show_threads([true, true, true])
  var board = Board.new([40], [])
  are_running = List.filled_by(3, _ => each(true, false))
  show_threads(are_running)
  reading = board.sample(stamp(1)).reading(Slot { process: examples.board, descriptor: 2 })
  expect if are_running.has(true) { reading is :holds(_, _) } else { reading == :exited }
}

test "a thread that exits during a sample doesn't seem to close the descriptors" {
  show_threads([false, false, true])
  known = Status { ..status(40, 9, "bbs"), thread: each(40, 41) }
  expect sample_process(known)?.descriptors?.get(2) is some(:holds(_, _))
}
