import system { Disk, FakeDisk, FakeLog }

with Fs, Disk, FileInfo, FileControl = FakeDisk.new(), Log = FakeLog.new()

fn save_lines(lines: [Text]) {
  _ = save("out/report", (edit draft) => {
    with Console = edit draft {
      for line in lines { Console.print(line) }
    }

    0
  })
}

test "the file has each line that was printed" (lines: List<Text>, padding: u16) {
  padded = lines.map(line => line + " ".repeat(padding))
  Fs.files["out/report"] = "stale".bytes
  save_lines(padded)
  expect Fs.files["out/report"] == padded.map(line => "{line}\n").join("").bytes
}

test "whichever call fails, the file is whole, or the save fails and changes nothing" {
  line = "x".repeat(buffer_bytes)
  io.make_folders("out")
  if each(false, true) { io.save("out/report", "last night's") }
  before = copy Fs.files

  passing = each(0..=30)
  Fs.failing_calls = [passing]
  save_lines([line, line, "end"]) catch e {
    expect e.path == "out/report" and Fs.files == before and Fs.failing_calls.is_empty()
    return
  }

  expect Fs.files.keys() == ["out/report"]
  expect Fs.files["out/report"] == "{line}\n{line}\nend\n".bytes
  if passing == 30 { expect not Fs.failing_calls.is_empty() }  // So no call was left out.
}

// A disk whose answer to a rename is lost.
type Unsure {}

Unsure is Disk {
  forward open,
    open_like,
    open_to_change,
    open_above,
    save_target,
    draft,
    draft_in_turn,
    draft_like,
    create_to_replace,
    copy_range,
    read_at,
    read_at_yielding,
    write_at,
    sync,
    sync_yielding,
    resize,
    reserve,
    truncate_and_reopen,
    size,
    stat_file,
    lock,
    is_locked,
    sync_parent,
    unlink,
    keep_open,
    free_space,
    close,
    real_path

  fn publish(
    self,
    draft: system.OpenFile,
    even_if_canceled: Bool,
    stays_open: Bool,
  ) -> Disk.publish {
    _ = Disk.publish(draft, even_if_canceled, stays_open)
    :failed(:other)
  }
}

test "a rename that fails after it has taken effect counts as a save" {
  Fs.files["out/report"] = "stale".bytes
  with Disk = Unsure {} { expect save_lines(["whole"]) succeeds }
  expect Fs.files["out/report"] == "whole\n".bytes
}
