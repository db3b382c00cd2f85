import system { FakeDisk }
import ./examples { board, closed, places, read_only, stamp, stay }
import ./history { BlindSpot, Entry, Fork }
import ./stays { Ending }

with Fs, Disk, FileInfo, FileControl = FakeDisk.new()

const log_path = "/bbs/error.log"

fn lines_for(entries: [Entry], named_slots: [Size] = []) -> List<Text> {
  Fs.files["history"] = (history.encode([:started(stamp(1))]) + history.encode(entries)).bytes
  recorded = history.load("history")
  lines(recorded, Policy.new(recorded, places(), named_slots))
}

fn written(stays: [Stay]) -> List<Entry> { stays.map(one => Entry.stay(one)) }

fn finished(stays: [Stay]) -> List<Entry> { written(stays) + [Entry.stopped(stamp(14))] }

fn exited(held: Stay) -> Stay {
  Stay { ..held, ending: Ending { cause: :exited, noticed: stamp(held.last.number + 1) } }
}

fn held_by(pid: Size, program: Str, take held: Stay) -> Stay {
  held.slot.process.pid = pid
  Stay { ..held, program }
}

fn vacant(descriptor: Int, samples: Str, first: Size, process: Str = `"bbs" (pid 40)`) -> Text {
  "VACANT: descriptor {descriptor} of {process} was closed in {samples}, "
    + "first in sample {first} at {stamp(first).time}"
}

test "a slot counts during its process's life, once it's a message slot" {
  stays = [
    closed(stay(12, ["/err"], 2, 9)),
    exited(read_only(stay(13, ["/in"], 2, 10, 0))),
    closed(stay(14, ["/config"], 3, 3, 4)),
    closed(stay(11, [log_path], 4, 4, 3)),
    closed(stay(11, [log_path], 7, 8, 3)),
    exited(stay(15, ["/trace"], 2, 10, 5)),
  ]

  expect lines_for(finished(stays), [5, 2])
    == [vacant(1, "9 samples", 2), vacant(2, "1 sample", 10), vacant(3, "4 samples", 5)]
}

fn fork_of_board(pid: Size, number: Size) -> Entry {
  :fork(Fork { child: ProcessId { ..board, pid }, parent: board, noticed: stamp(number) })
}

test "processes share a line if their latest names are the same" {
  forks = [fork_of_board(41, 2), fork_of_board(43, 4), fork_of_board(42, 8)]
  stays = [
    stay(10, ["/out"], 1, 12, 1),
    stay(12, ["/err"], 1, 12, 2),
    stay(11, [log_path], 1, 12, 3),
    held_by(41, "bbs", exited(stay(10, ["/out"], 2, 3, 1))),
    held_by(41, "bbs", exited(stay(12, ["/err"], 2, 3, 2))),
    held_by(43, "bbs", exited(stay(10, ["/out"], 4, 7, 1))),
    held_by(43, "bbs", exited(stay(12, ["/err"], 4, 7, 2))),
    held_by(43, "bbs", closed(stay(11, [log_path], 4, 4, 3))),
    held_by(44, "sh", exited(stay(10, ["/out"], 5, 6, 1))),
    held_by(44, "door", exited(read_only(stay(14, ["/config"], 6, 6, 4)))),
    held_by(42, "bbs", exited(stay(10, ["/out"], 8, 10, 1))),
    held_by(42, "bbs", exited(stay(12, ["/err"], 8, 10, 2))),
    held_by(45, "bbs", exited(stay(10, ["/out"], 9, 9, 1))),
  ]

  expect lines_for(forks + finished(stays)) == [
    vacant(2, "1 sample", 9, `"bbs" (pid 45)`),
    vacant(2, "2 samples", 5, `"door" (pid 44)`),
    vacant(3, "3 samples", 5, `"bbs" (pid 43)`) + ", and in 2 other processes",
  ]
}

test "names go in byte order, and the lowest pid settles a tie" {
  owners = [(44, system.decode_file_name([0xff])), (43, "\u{10ffff}"), (42, "Z"), (41, "Z")]
  stays = owners.map(((pid, program)) => held_by(pid, program, stay(10, ["/out"], descriptor: 1)))
  found = lines_for(finished(stays))
  expect found[0] == vacant(2, "1 sample", 1, `"Z" (pid 41)`) + ", and in 1 other process"
  expect found.size == 3 and found[1].contains("(pid 43)") and found[2].contains("(pid 44)")
}

fn blind_spot(descriptor: Size?, number: Size, program: Str = "bbs") -> Entry {
  :blind_spot(BlindSpot { process: board, program, descriptor, stamp: stamp(number) })
}

test "counting stops before the first sample that couldn't read the slot" {
  spots = [blind_spot(1, 1), blind_spot(each(some(2), none), 6), blind_spot(4, 7, "door")]
  stays = [stay(11, [log_path], 1, 9, 3), closed(stay(12, ["/err"], 1, 2))]
  expect lines_for(spots + finished(stays)) == [vacant(2, "3 samples", 3, `"door" (pid 40)`)]
}

test "counting stops before the latest sample of an unfinished history" {
  stays = [stay(10, ["/out"], 1, 1, 1), stay(11, [log_path], 1, 1, 3), closed(stay(12, [], 1, 2))]
  latest = each(
    Entry.stay(stay(14, ["/config"], 7, 7, 4)),
    Entry.stay(closed(stay(10, ["/out"], 1, 6, 1))),
    fork_of_board(41, 7),
    blind_spot(9, 7),
  )

  expect lines_for(written(stays) + [latest]) == [vacant(2, "4 samples", 3)]
}

test "a sample that lacks a process doesn't call its slots closed" {
  stays = [exited(stay(10, ["/out"], 1, 2, 1)), stay(10, ["/out"], 5, 9, 1)]
  expect lines_for(finished(stays)) == [vacant(2, "2 samples", 1)]
}
