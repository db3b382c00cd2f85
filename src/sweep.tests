import system { FakeDisk, FakeStdout }
import ./examples { places, stay }
import ./fake_files { history_of }

with Fs, Disk, FileInfo, FileControl = FakeDisk.new(), Stdout, Console = FakeStdout.new()

fn known_texts() -> KnownTexts {
  Fs.files["texts"] = "no carrier\n".bytes
  KnownTexts.load("texts")
}

fn sweep_board(recorded: History, texts: KnownTexts) -> Outcome {
  print(recorded, places(), Scope { tops: ["/bbs"], left_out: [] }, texts)
}

fn printed() -> List<Text> { Console.print.calls.map(call => call.args.t) }

test "a log with no time of birth is left out only while it's at a sampled path" {
  (sampled, is_swept) = each(
    (["/var/log/calls", "/bbs/calls.1"], false),
    (["/var/log/calls", "/var/log/linked"], false),
    (["/var/log/calls", "/var/log/calls.1"], true),
  )

  for path in ["/bbs/calls.1", "/var/log/calls"] { Fs.files[path] = "no carrier".bytes }
  file_details.make_hard_link("/bbs/calls.1", "/var/log/linked")
  var log = stay(0, sampled)
  log.occupant.file = FileId { ..FileId.of(io.open("/bbs/calls.1")), born: none }
  outcome = sweep_board(history_of([:stay(log)]), known_texts())
  expect outcome == if is_swept { :alarming } else { :clean }
}

test "a call that fails never hides known text in silence" {
  // The text is in the first and the last piece that's read.
  is_linked = each(false, true)
  contents = concat(["no carrier", List.filled(300_000, u8(0)), "no carrier"])
  Fs.files[if is_linked { "/draft" } else { "/bbs/sub/3.msg" }] = contents
  io.make_folders("/bbs/sub")
  if is_linked { file_details.make_symlink("/draft", "/bbs/sub/3.msg") }

  (recorded, texts) = (history_of([]), known_texts())
  damage: List<Text> = [
    `DAMAGED: "/bbs/sub/3.msg"`,
    `  byte 0: "no carrier"`,
    `  byte 300010: "no carrier"`,
  ]
  for passing in 0..99 {
    Fs.failing_calls = [passing]
    earlier = printed().size
    outcome = sweep_board(recorded, texts)
    lines = copy printed()[earlier..]
    if lines == damage + ["Swept 1 file: 1 damaged, 0 with old damage"] {
      expect outcome == :alarming
    } else {
      shown = lines[..lines.size - 2]
      expect shown == damage[..shown.size] and Fs.failing_calls.is_empty()
      expect lines[lines.size - 2].starts_with(`Not seen: "/bbs`)
      expect lines[lines.size - 1] == "Swept 0 files: 0 damaged, 0 with old damage"
      expect outcome == if shown.is_empty() { :incomplete } else { :alarming }
    }

    if not Fs.failing_calls.is_empty() { return }
  }

  panic("a sweep makes more calls than this tries")
}

test "damage is old only if both times are more than two seconds before the first sample" {
  Fs.files["/bbs/1.msg"] = []
  var details = file_details.metadata_of(io.open("/bbs/1.msg"))
  details.modified = system.FileTime.from_nanos(each(-1, 7_999_999_999, 8_000_000_000, 1 << 62))
  details.changed = system.FileTime.from_nanos(each(-1, 7_999_999_999, 8_000_000_000, 1 << 62))
  is_old = details.modified.seconds < 8 and details.changed.seconds < 8
  expect age_of(details, Moment.from_seconds(10)) == if is_old { :old } else { :fresh }
}

test "a file with a write lease isn't opened, and one with a read lease is" {
  Fs.files["/bbs/1.msg"] = "no carrier".bytes
  inode = FileId.of(io.open("/bbs/1.msg")).inode
  (lease, outcome) = each(("WRITE", Outcome.incomplete), ("READ", Outcome.alarming))
  Fs.files["/proc/locks"] = "1: LEASE  ACTIVE    {lease} 40 fe:00:{inode} 0 EOF\n".bytes
  expect sweep_board(history_of([]), known_texts()) == outcome
}
