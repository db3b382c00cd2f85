import sim
import system { FakeDisk }
import tasks
import unix { FakeProcess }
import ./examples { stat_line }
import ./fake_files { show_descriptor }
import ./findings
import ./verdicts { Policy }

with Fs, Disk, FileInfo, FileControl = FakeDisk.new(), Process = FakeProcess.new()

fn put_in_descriptor_two(path: Str) { show_descriptor(40, 2, path, "0100001") }

fn start_board() -> Board {
  Fs.files["/proc/40/stat"] = stat_line(examples.board, 1, "bbs").bytes
  put_in_descriptor_two("/log")
  Board.new([40], [])
}

// Watches for up to nine samples, and calls `after` with the number of each but the last.
fn watch_board(after: fn(Int) fails io.Error) {
  var number = 0
  record("history", start_board(), Schedule { interval: 1s, max_samples: 9 }, wait => {
    number += 1
    after(number) catch e { panic("the test couldn't change the board: {e}") }
    tasks.sleep(wait) is :woke
  })
}

fn recorded_stays() -> List<Text> {
  history.load("history").slots.values().flat_map(stays => {
    stays.map(stay => "{stay.paths[0]} {stay.first.number}-{stay.last.number}")
  })
}

test "the history has each stay's first and last samples" {
  watch_board(number => if number == 4 { put_in_descriptor_two("/1.msg") })
  expect recorded_stays() == ["/log 1-4", "/1.msg 5-9"]
}

test "a watch by pid ends when the last process has exited" {
  watch_board(number => if number == 2 { io.remove_tree("/proc/40") })
  expect recorded_stays() == ["/log 1-2"]
  expect history.load("history").stopped?.number == 3
}

test "what can't be read is recorded once, and doesn't count as a sighting" {
  descriptor: Size? = each(none, 2)
  denied = if descriptor is none { "/proc/40/fd" } else { "/proc/40/fdinfo/2" }
  watch_board(number => if number == 2 { Fs.denied = [denied] })
  expect recorded_stays() == ["/log 1-2"]
  spots = history.load("history").blind_spots
  expect spots.size == 1 and spots[0].descriptor == descriptor and spots[0].stamp.number == 3
}

test "a file that's already there is never written" {
  Fs.files["history"] = "From: sysop".bytes
  expect watch_board(_ => {}) fails io.Error { reason: :exists, .. }
  expect io.read_text("history") == "From: sysop"
}

test "a full disk fails the watch, and leaves a history that can be read" {
  expect watch_board(number => if number == 4 {
    put_in_descriptor_two("/1.msg")
    Fs.free_bytes = 20
  }) fails io.Error { reason: :full, .. }

  expect recorded_stays() == ["/log 1-1"] and history.load("history").stopped is none
}

// Linux keeps 15 bytes of a name, so the last two are the same to it.
const all_names: List<Text> = ["bbs", "toser", "tosser", "bulletin-board-one", "bulletin-board-two"]

test "exactly the names that no sample matched are reported, once each and in order" (_run: Int) {
  given = List.filled_by(1 + Sim.below(5), _ => sim.one_of(all_names))
  kept = List.filled_by(3, _ => copy sim.one_of(all_names).first_bytes(15))
  _ = start_board()
  Fs.files["/proc/40/stat"] = stat_line(examples.board, 1, kept[0]).bytes

  // The process may also be followed by its pid, and has another name in each sample.
  var number = 0
  board = if Sim.below(2) == 0 { Board.new([40], given) } else { Board.new([], given) }
  record("history", board, Schedule { interval: 1s, max_samples: kept.size }, _ => {
    number += 1
    Fs.files["/proc/40/stat"] = stat_line(examples.board, 1, kept[number]).bytes
    true
  })

  recorded = history.load("history")
  gaps = findings.review(recorded, Policy.new(recorded, [], [])).gaps
  unmatched = Set.of(given).keys().filter(name => not kept.has(name.first_bytes(15)))
  expect gaps.filter(gap => gap != "no sample has any of the board's descriptors")
    == unmatched.map(name => "no process was named \"{name}\"")
}
