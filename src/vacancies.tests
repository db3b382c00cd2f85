import sim
import system { FakeDisk }
import ./examples {
  blind_spot, board, closed, exited, file, finished, forked, held_by, places, read_only, stamp,
  stay, written,
}
import ./fake_files { history_of, load_history }
import ./history { Entry }
import ./samples { Occupant, ProcessSample, Reading, Sample }
import ./watch { Recorder }

with Fs, Disk, FileInfo, FileControl = FakeDisk.new()

const log_path = "/bbs/error.log"

fn lines_for(entries: [Entry], named_slots: [Size] = []) -> List<Text> {
  recorded = history_of(entries)
  lines(recorded, Policy.new(recorded, places(), named_slots))
}

fn vacant(descriptor: Int, samples: Str, first: Size, process: Str = `"bbs" (pid 40)`) -> Text {
  "VACANT: descriptor {descriptor} of {process} was closed in {samples}, "
    + "first in sample {first} at {stamp(first).time}"
}

test "a slot counts during its process's life, once it's a message slot" {
  stays = [
    closed(stay(12, ["/err"], 2, 9)),
    exited(read_only(stay(13, ["/in"], 2, 10, 0))),
    closed(stay(14, ["/config"], 3, 3, 4)),
    closed(stay(11, [log_path], 4, 4, 3)),
    closed(stay(11, [log_path], 7, 8, 3)),
    exited(stay(15, ["/trace"], 2, 10, 5)),
  ]

  expect lines_for(finished(stays, 14), [5, 2])
    == [vacant(1, "9 samples", 2), vacant(2, "1 sample", 10), vacant(3, "4 samples", 5)]
}

test "processes share a line if their latest names are the same" {
  forks = [forked(41, 40, 2), forked(43, 40, 4), forked(42, 40, 8)]
  stays = [
    stay(10, ["/out"], 1, 12, 1),
    stay(12, ["/err"], 1, 12, 2),
    stay(11, [log_path], 1, 12, 3),
    held_by(41, "bbs", exited(stay(10, ["/out"], 2, 3, 1))),
    held_by(41, "bbs", exited(stay(12, ["/err"], 2, 3, 2))),
    held_by(43, "bbs", exited(stay(10, ["/out"], 4, 7, 1))),
    held_by(43, "bbs", exited(stay(12, ["/err"], 4, 7, 2))),
    held_by(43, "bbs", closed(stay(11, [log_path], 4, 4, 3))),
    held_by(44, "sh", exited(stay(10, ["/out"], 5, 6, 1))),
    held_by(44, "door", exited(read_only(stay(14, ["/config"], 6, 6, 4)))),
    held_by(42, "bbs", exited(stay(10, ["/out"], 8, 10, 1))),
    held_by(42, "bbs", exited(stay(12, ["/err"], 8, 10, 2))),
    held_by(45, "bbs", exited(stay(10, ["/out"], 9, 9, 1))),
  ]

  expect lines_for(forks + finished(stays, 14)) == [
    vacant(2, "1 sample", 9, `"bbs" (pid 45)`),
    vacant(2, "2 samples", 5, `"door" (pid 44)`),
    vacant(3, "3 samples", 5, `"bbs" (pid 43)`) + ", and in 2 other processes",
  ]
}

test "names go in byte order, and the lowest pid settles a tie" {
  owners = [(44, system.decode_file_name([0xff])), (43, "\u{10ffff}"), (42, "Z"), (41, "Z")]
  stays = owners.map(((pid, program)) => held_by(pid, program, stay(10, ["/out"], descriptor: 1)))
  found = lines_for(finished(stays, 14))
  expect found[0] == vacant(2, "1 sample", 1, `"Z" (pid 41)`) + ", and in 1 other process"
  expect found.size == 3 and found[1].contains("(pid 43)") and found[2].contains("(pid 44)")
}

test "counting stops before the first sample that couldn't read the slot" {
  spots = [blind_spot(1, 1), blind_spot(each(some(2), none), 6), blind_spot(4, 7, "door")]
  stays = [stay(11, [log_path], 1, 9, 3), closed(stay(12, ["/err"], 1, 2))]
  expect lines_for(spots + finished(stays, 14)) == [vacant(2, "3 samples", 3, `"door" (pid 40)`)]
}

test "counting stops before the latest sample of an unfinished history" {
  stays = [stay(10, ["/out"], 1, 1, 1), stay(11, [log_path], 1, 1, 3), closed(stay(12, [], 1, 2))]
  latest = each(
    Entry.stay(stay(14, ["/config"], 7, 7, 4)),
    Entry.stay(closed(stay(10, ["/out"], 1, 6, 1))),
    forked(41, 40, 7),
    blind_spot(9, 7),
  )

  expect lines_for(written(stays) + [latest]) == [vacant(2, "4 samples", 3)]
}

test "a sample that lacks a process doesn't call its slots closed" {
  stays = [exited(stay(10, ["/out"], 1, 2, 1)), stay(10, ["/out"], 5, 9, 1)]
  expect lines_for(finished(stays, 14)) == [vacant(2, "2 samples", 1)]
}

// The rest compares the samples that are counted with a model that reads only the samples.
const sample_count = 8
const child = ProcessId { pid: 41, started: 8 }

fn draw_reading() -> Reading {
  match Sim.below(6) {
    0 => :holds(file(11), log_path)
    1 => :holds(Occupant { ..file(11), is_writable: false }, log_path)
    2 => :holds(file(12), "/config")
    else => :closed
  }
}

fn draw_samples(has_failures: Bool) -> List<Sample> {
  (forked, board_ends) = (1 + Sim.below(sample_count), sample_count - Sim.below(4))
  var held = Map<Slot, Reading>()
  List.filled_by(sample_count, at => {
    var processes = Map<ProcessId, ProcessSample>()
    for (process, is_running) in [(board, at < board_ends), (child, at + 1 >= forked)] {
      if not is_running { continue }
      var listed = Map<Size, Reading>()
      for descriptor in 1..=4 {
        edit reading = held.get_or_insert(Slot { process, descriptor }, :closed)
        if Sim.below(3) == 0 { reading = draw_reading() }
        listed[descriptor] = if has_failures and Sim.below(16) == 0 { :unreadable } else { reading }
      }

      processes[process] = ProcessSample {
        name: "bbs",
        parent: if process == child { board.pid } else { 1 },
        descriptors: if has_failures and Sim.below(16) == 0 { none } else { listed },
      }
    }

    Sample { stamp: stamp(at + 1), processes }
  })
}

// Descriptor 5 is named with --slot, and is never open.
fn is_message_slot(seen: [Sample], slot: Slot, number: Int) -> Bool {
  if slot.descriptor is 1 | 2 | 5 { return true }
  if seen[..number].any(sample => sample.reading(slot) == :holds(file(11), log_path)) {
    return true
  }

  fork = seen.first_where(sample => sample.processes.has(child)) else return false
  slot.process == child
    and fork.processes.has(board)
    and is_message_slot(seen, Slot { ..slot, process: board }, fork.stamp.number)
}

fn shows_any_open(seen: [Sample], process: ProcessId) -> Bool {
  seen.any(sample => {
    sample.processes.get(process)?.descriptors is some(listed)
      and listed.any((_, reading) => reading is :holds(_, _))
  })
}

fn expected_closings(seen: [Sample]) -> Set<(Slot, Int)> {
  var closings = Set<(Slot, Int)>()
  for process in [board, child] {
    for descriptor in 0..=5 {
      slot = Slot { process, descriptor }
      for at, sample in seen {
        if sample.reading(slot) is :unreadable { break }
        is_counted = sample.reading(slot) is :closed
          and is_message_slot(seen, slot, at + 1)
          and shows_any_open(seen[..at + 1], process)
          and shows_any_open(seen[at..], process)
        if is_counted { closings.add((slot, at + 1)) }
      }
    }
  }

  closings
}

fn counted_closings(entries: [Entry]) -> Set<(Slot, Int)> {
  recorded = load_history(history.encode(entries))
  var closings = Set<(Slot, Int)>()
  for vacancy in find(recorded, Policy.new(recorded, places(), [5])) {
    for span in vacancy.spans {
      for number in span.first.number..span.end { expect closings.add((vacancy.slot, number)) }
    }
  }

  closings
}

test "a whole watch counts just the samples that saw a message slot closed" (_run: Int) {
  seen = draw_samples(has_failures: Sim.below(2) == 0)
  var recorder = Recorder.new()
  entries = seen.flat_map(sample => recorder.entries_for(sample))
  expect counted_closings(entries + recorder.last_entries(stamp(sample_count)))
    == expected_closings(seen)
}

test "an unfinished history counts all of those before its latest sample" (_run: Int) {
  seen = draw_samples(has_failures: false)
  var recorder = Recorder.new(), entries = List<Entry>(), latest = 0
  for sample in seen {
    added = recorder.entries_for(sample)
    if not added.is_empty() { latest = sample.stamp.number }
    entries.append(added)
  }

  expect counted_closings(entries)
    == expected_closings(seen[..latest]).filter(closing => closing.1 < latest)
}

test "a history that's cut after any entry counts no other sample" (_run: Int) {
  seen = draw_samples(has_failures: true)
  var recorder = Recorder.new()
  entries = seen.flat_map(sample => recorder.entries_for(sample))
    + recorder.last_entries(stamp(sample_count))
  expect expected_closings(seen).has_all(counted_closings(entries[..1 + Sim.below(entries.size)]))
}
