import system { FakeDisk }
import ./examples { blind_spot, born_at, replaced, stamp, stay }
import ./fake_files { history_of, load_history }

with Fs, Disk, FileInfo, FileControl = FakeDisk.new()

fn entries() -> List<Entry> {
  [
    :started(stamp(1)),
    :stay(stay(5, ["/log"])),
    blind_spot(none),
    :stay(replaced(stay(5, ["/log"], 1, 3))),
    :stay(stay(6, ["/two\nlines"], 4, 4)),
    :stopped(stamp(4)),
  ]
}

test "a stay's latest entry counts" {
  history = load_history(encode(entries()))
  expect history.slots.values()
    == [[replaced(stay(5, ["/log"], 1, 3)), stay(6, ["/two\nlines"], 4, 4)]]
  expect history.blind_spots.size == 1 and history.stopped == stamp(4)
  expect history.started == stamp(1)
}

test "a history that's cut at any byte gives its whole lines, and doesn't look finished" {
  whole = encode(entries())
  for size in encode(entries()[..1]).size..whole.size {
    part = whole.bytes[..size]
    lines = part.count(byte => byte == '\n')
    expect load_history(part) == load_history(encode(entries()[..lines]))
    expect load_history(part).stopped is none
  }
}

test "what isn't one watch's history is refused" {
  expect load_history("") fails Damaged { line_number: 1 }
  expect load_history("From: sysop\n") fails Damaged { line_number: 1 }
  expect load_history(encode(entries()[1..])) fails Damaged { line_number: 1 }
  expect load_history(encode(entries() + entries())) fails Damaged { line_number: 7 }
}

test "a new occupant is refused if the old one's last sample is missing" {
  var damaged = entries()
  _ = damaged.remove(3)
  expect load_history(encode(damaged)) fails Damaged { line_number: 4 }
}

test "a file that had no path gets the one that it's later seen under" {
  unnamed = born_at(100, stay(5, []))
  named = born_at(100, stay(5, ["/1.msg"], 2, 2, 3))
  history = history_of([:stay(unnamed), :stay(named)])
  expect history.stays_in(unnamed.slot)[0].paths == ["/1.msg"]
}
