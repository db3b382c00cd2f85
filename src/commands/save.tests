// `report --output`.
import file_details
import sim
import server/scenarios { CommandResult, read_file, run_command, write_file }
import /src/main { healthy_board, mishap, no_findings, with_files }

const save_nightly = "report seen texts --data messages --output reports/nightly.txt"

fn with_last_report(scene: fn()) {
  with_files(healthy_board(), [("messages/1.msg", "Hi"), ("reports/nightly.txt", "stale")], scene)
}

// The names in a folder, at any depth.
fn files_below(folder: Str) -> List<Text> {
  var names = List<Text>()
  scenarios.main_host().edit_disk(disk => names = disk.files.keys())
  names.filter(name => name.trim_prefix("/here/").starts_with(folder))
}

// Returns false if the name is taken.
fn link_to_message(path: Path) -> Bool {
  var is_linked = true
  scenarios.main_host().edit_disk(disk => with Fs, Disk, FileInfo, FileControl = edit disk {
    file_details.make_symlink("../messages/1.msg", path) catch _ { is_linked = false }
  })

  is_linked
}

test "only a report can be saved" with scenarios {
  command = each("history seen", "search texts /bbs/1.msg", "watch later --name bbs")
  with_files(healthy_board(), [], () => {
    ran = run_command("{command} --output report.txt")
    expect ran.exit_code == 2 and ran.stdout == "" and ran.stderr.contains("--output")
    expect read_file("report.txt") is none
  })
}

test "a saved report is what would have been printed, with the same exit code" with scenarios {
  (entries, options, exit_code) = each(
    (healthy_board(), "texts --data messages", 0),
    (healthy_board(), "texts --data messages --sweep", 1),
    (copy healthy_board()[..3], "--data messages", 3),
    (mishap(), "texts --data /bbs --data messages --sweep", 1),
  )

  // The offsets in this file fill the buffer more than once.
  files = [("messages/1.msg", "Welcome!\n"), ("messages/2.msg", "disk full\n".repeat(6000)[..])]
  with_files(entries, files, () => {
    printed = run_command("report seen {options}")
    expect printed.exit_code == exit_code
    expect run_command("report seen {options} --output report.txt")
      == CommandResult { exit_code: printed.exit_code }
    expect read_file("report.txt") == printed.stdout
  })
}

test "a saved report replaces the last one, unless the run fails" with scenarios {
  files = [
    ("messages/1.msg", "Welcome!\n"),
    ("messages/2.msg", "Goodbye!\nmodem: no carrier\n"),
    (
      "reports/nightly.txt",
      "DAMAGED: \"messages/3.msg\"\n  byte 0: \"stale text\"\n".repeat(6)[..],
    ),
  ]

  expected = """
    {no_findings}DAMAGED: "messages/2.msg"
      byte 9: "modem: no carrier"
    Swept 2 files: 1 damaged, 0 with old damage

    """
  (mistyped, named) = each(
    ("seen texts --data mesages", "mesages"),
    ("sen texts --data messages", "sen"),
    ("seen txts --data messages", "txts"),
    ("seen --data messages", "TEXTS"),
  )

  with_files(healthy_board(), files, () => {
    nightly = "--sweep --output reports/nightly.txt"
    expect run_command("report seen texts --data messages {nightly}")
      == CommandResult { exit_code: 1 }
    expect read_file("reports/nightly.txt") == expected

    ran = run_command("report {mistyped} {nightly}")
    expect ran.exit_code == 2 and ran.stdout == "" and ran.stderr.contains(named)
    expect read_file("reports/nightly.txt") == expected
    expect files_below("reports") == ["reports/nightly.txt"]
  })
}

test "a report that can't be saved names its file, and leaves nothing behind" with scenarios {
  (output, free_bytes) = each(("reports/nightly.txt", 10), ("reports/nowhere/report.txt", 9999))
  with_files(healthy_board(), [("messages/1.msg", "Welcome!\n"), ("reports/kept", "")], () => {
    scenarios.main_host().edit_disk(disk => disk.free_bytes = free_bytes)
    ran = run_command("report seen texts --data messages --output {output}")
    expect ran.exit_code == 2 and ran.stdout == "" and ran.stderr.contains(output)
    expect files_below("reports") == ["reports/kept"]
    scenarios.main_host().edit_disk(disk => { expect not disk.is_folder("reports/nowhere") })
  })
}

test "a saved report never replaces a file of the board's, or its own input" with scenarios {
  boards = "it's one of the board's files"
  (output, why) = each(
    ("messages/1.msg", boards),
    ("logs/../messages/./1.msg", boards),
    ("logs/calls", boards),
    ("/bbs/err", boards),
    ("./seen", "it's the history or the texts"),
    ("texts", "it's the history or the texts"),
  )

  files = [("messages/1.msg", "Welcome!\n"), ("logs/calls", "Ring\n"), ("/bbs/err", "Oops\n")]
  with_files(healthy_board(), files, () => {
    before = read_file(output)
    expect run_command("report seen texts --data messages --log logs --slot 2 --output {output}")
      == CommandResult {
        exit_code: 2,
        stderr: "fdtwo: the report can't be saved at {output.replace("/./", "/")}: {why}\n",
      }

    expect before is not none and read_file(output) == before
  })
}

test "a report isn't saved at a free name among the board's files" with scenarios {
  output = each("messages/mon.txt", "logs/nightly.txt", "/bbs/err")
  files = [("messages/1.msg", "Welcome!\nmodem: no carrier\n"), ("logs/error.log", "disk full\n")]
  with_files(healthy_board(), files, () => {
    sweep = "report seen texts --data messages --log logs --slot 2 --sweep"
    ran = run_command("{sweep} --output {output}")
    expect ran.exit_code == 2 and ran.stdout == "" and ran.stderr.contains(output)
    expect read_file(output) is none
    expect run_command(sweep).stdout.ends_with("Swept 1 file: 1 damaged, 0 with old damage\n")
  })
}

test "a report replaces a file that's only named like the data" with scenarios {
  output = each("messages.txt", "messages2/1.msg", "messages/../report.txt", "/bbs/err.txt")
  with_files(healthy_board(), [("messages/1.msg", ""), ("messages/private/2.msg", "")], () => {
    plain = output.trim_prefix("messages/../")  // write_file would take .. for a folder's name.
    write_file(plain, "stale")
    scenarios.main_host().edit_disk(disk => disk.denied = ["messages/private"])
    command = "report seen --data messages"
    expect run_command("{command} --output {output}") == CommandResult { exit_code: 3 }
    expect read_file(plain) == run_command(command).stdout
  })
}

test "a message that takes a report's name at any time is kept" with scenarios {
  with_files(healthy_board(), [("messages/1.msg", "Welcome!\n")], () => {
    operation = each(1..=60)
    (ran, posted) = sim.pause_at_file_operation(
      operation,
      1m,
      () => run_command("report seen --data messages --output messages/2.msg"),
      _ => write_file("messages/2.msg", "Goodbye!\n"),
    )

    if operation == 60 { expect posted is none }  // So no operation was left out.
    expect ran.exit_code == 2
    expect read_file("messages/2.msg") == posted.map(_ => "Goodbye!\n")
    expect files_below("messages").size == if posted is none { 1 } else { 2 }
  })
}

test "a link that takes a report's name at any time before the rename is kept" with scenarios {
  with_last_report(() => {
    var replaced_at = List<Int>()
    for operation in 1..99 {
      (ran, is_linked) = sim.pause_at_file_operation(
        operation,
        1m,
        () => run_command("report seen --data messages --output reports/{operation}.txt"),
        _ => link_to_message("reports/{operation}.txt"),
      )

      // The report has its name by now. The rename takes two operations, and can't be made to
      // spare a link.
      if is_linked != true {
        expect replaced_at.all(earlier => earlier >= operation - 2)
        return
      }

      expect read_file("messages/1.msg") == "Hi"
      if files_below("reports").any(name => name.ends_with("/{operation}.txt")) {
        replaced_at.push(operation)
      } else {
        expect ran.exit_code == 2 and ran.stderr.contains("reports/{operation}.txt")
        expect files_below("reports") == ["reports/nightly.txt"]
      }
    }

    panic("a save makes more calls than this tries")
  })
}

test "a kill, a power cut or a failing disk leaves the old report or the new" with scenarios {
  with_last_report(() => {
    (ran, now) = simulate(() => (run_command(save_nightly), read_file("reports/nightly.txt")))
    gap = "Not seen: \"/here/messages\" couldn't be examined"
    reasons = ["the system reported an error", "it's busy"]
    shows_gap = reasons.any(reason => now == "{gap}: {reason}\n{no_findings}")
    is_killed = ran.exit_code is 137 | 143  // by SIGKILL or a power cut, or by SIGTERM
    match ran.exit_code {
      0 => expect now == no_findings
      2 => {
        expect now == "stale"
        expect files_below("reports").size == 1 or Disk.unlink returned :failed(_)
      }
      3 => expect shows_gap
      else => expect is_killed and (now == "stale" or now == no_findings or shows_gap)
    }

    scenarios.power_loss()
    later = read_file("reports/nightly.txt")
    may_be_undone = is_killed or ran.stderr.contains("may not outlast a power cut")
    expect later == now or (later == "stale" and may_be_undone)
  })
}

test "two reports that are saved at once aren't mixed" with scenarios {
  with_last_report(() => scenarios.check_concurrent(save_nightly, "{save_nightly} --sweep"))
}
