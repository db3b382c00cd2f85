import ./examples { file, replaced, sample, stamp, stay }
import ./samples { ProcessId }

test "a stay is given when it begins, is renamed and ends, and not while nothing changes" {
  var tracker = Tracker.new()
  expect tracker.add(sample(1, :holds(file(5), "/log"))) == [stay(5, ["/log"])]
  expect tracker.add(sample(2, :holds(file(5), "/log"))).is_empty()
  expect tracker.add(sample(3, :holds(file(5), "/log.1"))) == [stay(5, ["/log", "/log.1"], 1, 3)]
  expect tracker.add(sample(4, :holds(file(5), none))).is_empty()
  expect tracker.add(sample(5, :holds(file(6), "/log")))
    == [replaced(stay(5, ["/log", "/log.1"], 1, 4)), stay(6, ["/log"], 5, 5)]
}

test "a reused pid is another process, even with the same file in the same slot" {
  var tracker = Tracker.new()
  first = sample(1, :holds(file(5), "/log"))
  _ = tracker.add(first)

  heir = ProcessId { ..examples.board, started: 900 }
  processes = Map.of(first.processes.values(), process => (heir, process))
  changed = tracker.add(Sample { stamp: stamp(2), processes })
  expect changed.map(one => one.slot.process) == [examples.board, heir]
  expect changed[0].ending == Ending { cause: :exited, noticed: stamp(2) }
}

type Look = one | another | closed | exited | unreadable

table reading_of(look: Look) -> Reading {
  :one        => :holds(file(1), none)
  :another    => :holds(file(2), none)
  :closed     => :closed
  :exited     => :exited
  :unreadable => :unreadable
}

test "the stays are the runs of equal readings, leaving out those that failed" (looks: List<Look>) {
  var tracker = Tracker.new(), latest = Map<Int, Stay>(), readable = List<(Int, Look)>()
  for number, look in looks {
    for changed in tracker.add(sample(number, reading_of(look))) {
      latest[changed.first.number] = changed
    }

    if look is not :unreadable { readable.push((number, look)) }
  }

  for open in tracker.unfinished() { latest[open.first.number] = open }

  var expected = List<(Occupant, Stamp, Stamp)>()
  for run in readable.chunks_by(pair => pair.1) {
    :holds(occupant, _) = reading_of(run[0].1) else continue
    expected.push((occupant, stamp(run[0].0), stamp(run[run.size - 1].0)))
  }

  expect latest.values().map(found => (found.occupant, found.first, found.last)) == expected
}
