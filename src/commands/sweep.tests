// `report --sweep`.
import sim
import server/scenarios { CommandResult, run_command, write_file }
import /src/examples { blind_spot, closed, stamp, stay }
import /src/history { Entry }
import /src/main { board_with, healthy_board, mishap, no_findings, with_entries, with_files }
import /src/samples { Stamp }

const sweep_messages = "report seen texts --data messages --log /bbs/error.log --sweep"
const none_swept = "Swept 0 files: 0 damaged, 0 with old damage\n"
const lost_messages = `Not seen: "/bbs/messages" couldn't be examined: no such file or folder`

const two_is_vacant = "VACANT: descriptor 2 of \"bbs\" (pid 40) was closed in 7 samples, "
  + "first in sample 3 at 1970-01-01T00:00:03.000Z\n"

fn board_with_message() -> List<Entry> {
  [Entry.stay(stay(913, ["/bbs/messages/1.msg"], 1, 9, 5))] + healthy_board()
}

test "only a report with texts can sweep" with scenarios {
  command = each("report seen --data /bbs", "report seen", "history seen --data /bbs")
  with_entries(mishap(), () => {
    ran = run_command("{command} --sweep")
    expect ran.exit_code == 2 and ran.stdout == "" and ran.stderr.contains("--sweep")
  })
}

test "a sweep finds the damage that no sample saw" with scenarios {
  files = [
    ("messages/1.msg", "Welcome!\n"),
    ("messages/2.msg", "disk full\nHi\nmodem: no carrier\n"),
    ("messages/sub/3.msg", "Welcome!\nmodem: no carrier\n"),
  ]

  expected = """
    {no_findings}{two_is_vacant}DAMAGED: "messages/2.msg"
      byte 0: "disk full"
      byte 13: "modem: no carrier"
    DAMAGED: "messages/sub/3.msg"
      byte 9: "modem: no carrier"
    Swept 3 files: 2 damaged, 0 with old damage

    """
  with_files(board_with(closed(stay(912, ["/bbs/err"], 1, 2))), files, () => {
    expect run_command(sweep_messages) == CommandResult { exit_code: 1, stdout: expected }
    expect run_command(sweep_messages.trim_suffix(" --sweep"))
      == CommandResult { stdout: no_findings }
  })
}

test "a vacant slot alone doesn't change the exit code" with scenarios {
  with_files(board_with(closed(stay(912, ["/bbs/err"], 1, 2))), [("messages/1.msg", "Hi")], () => {
    expect run_command(sweep_messages) == CommandResult {
      stdout: no_findings + two_is_vacant + "Swept 1 file: 0 damaged, 0 with old damage\n",
    }
  })
}

test "damage outweighs what the watch didn't see, which outweighs a clean sweep" with scenarios {
  (contents, exit_code) = each(("disk full", 1), ("Welcome!", 3))
  with_files(each([blind_spot(2)] + healthy_board(), copy healthy_board()[..3]), [], () => {
    write_file("messages/1.msg", contents)
    expect run_command(sweep_messages).exit_code == exit_code
  })
}

test "a sweep takes the data in byte order, but not the logs, history or texts" with scenarios {
  files = [
    ("a/1.msg", "disk full\n"),
    ("a.msg", "a disk full\n"),
    ("B.msg", "B: disk full\n"),
    ("logs/error.log", "disk full\n"),
    ("logs/kept.msg", "kept disk full\n"),
    ("z.msg", "Disk full\n"),
    ("/other.msg", "disk full\n"),
  ]

  expected = """
    {no_findings}DAMAGED: "../here/B.msg"
      byte 3: "disk full"
    DAMAGED: "../here/a.msg"
      byte 2: "disk full"
    DAMAGED: "../here/a/1.msg"
      byte 0: "disk full"
    DAMAGED: "../here/logs/kept.msg"
      byte 5: "disk full"
    Swept 5 files: 4 damaged, 0 with old damage

    """
  places = "--data ../here/a --data ../here/ --log logs --data ../here/logs/kept.msg"
  with_files(healthy_board(), files, () => {
    expect run_command("report seen texts {places} --slot 2 --sweep")
      == CommandResult { exit_code: 1, stdout: expected }
  })
}

test "a swept file is named from its --data as that was given" with scenarios {
  (given, name) = each(
    ("messages/", "messages/1.msg"),
    ("./messages/.", "./messages/./1.msg"),
    ("messages/../messages//", "messages/../messages//1.msg"),
    ("messages//1.msg", "messages//1.msg"),
    ("messages/1.msg/", "messages/1.msg"),
    ("messages/1.msg//", "messages/1.msg"),
    ("messages --data /here/messages --data messages", "/here/messages/1.msg"),
  )

  with_files(healthy_board(), [("messages/1.msg", "disk full")], () => {
    expect run_command("report seen texts --sweep --data {given}").stdout
      == no_findings
        + "DAMAGED: \"{name}\"\n  byte 0: \"disk full\"\nSwept 1 file: 1 damaged, 0 with old damage\n"
  })
}

test "a file that's searched for a finding isn't swept, unless that search failed" with scenarios {
  (denied, ending) = each(
    ("/nothing", "  byte 4: \"modem: no carrier\"\n"),
    ("/bbs/1.msg", "Not seen: \"/bbs/1.msg\" couldn't be examined: access is denied\n"),
  )

  with_files(board_with(stay(903, ["/bbs/1.msg"], 1, 9)), [], () => {
    scenarios.main_host().edit_disk(disk => disk.denied = [denied])
    ran = run_command("report seen texts --data /bbs --sweep")
    expect ran.exit_code == 1 and ran.stdout.count(ending) == 1
    expect ran.stdout.ends_with(none_swept)
  })
}

test "a file that a sweep can't read is listed in its turn, and a folder only once" with scenarios {
  names = ["messages/1.msg", "messages/2.msg", "messages/3.msg", "messages/private/4.msg"]
  expected = """
    Not seen: "/here/messages/private" couldn't be examined: access is denied
    {no_findings}DAMAGED: "messages/1.msg"
      byte 0: "disk full"
    Not seen: "messages/2.msg" couldn't be examined: access is denied
    DAMAGED: "messages/3.msg"
      byte 0: "disk full"
    Swept 2 files: 2 damaged, 0 with old damage

    """
  with_files(healthy_board(), names.map(name => (name, "disk full")), () => {
    scenarios.main_host().edit_disk(disk => disk.denied = ["messages/2.msg", "messages/private"])
    expect run_command(sweep_messages) == CommandResult { exit_code: 1, stdout: expected }
  })
}

test "a place that has gone isn't called clean by a sweep, and only by a sweep" with scenarios {
  with_files(board_with_message(), [], () => {
    command = "report seen texts --data /bbs/messages"
    expect run_command(command) == CommandResult { stdout: no_findings }
    expect run_command("{command} --sweep")
      == CommandResult { exit_code: 3, stdout: "{no_findings}{lost_messages}\n{none_swept}" }
  })
}

test "a place that has gone is listed once, in its turn, and the sweep goes on" with scenarios {
  expected = """
    {no_findings}DAMAGED: "/bbs/1.msg"
      byte 4: "modem: no carrier"
    {lost_messages}
    DAMAGED: "mail/1.msg"
      byte 9: "modem: no carrier"
    Swept 3 files: 2 damaged, 0 with old damage

    """
  files = [("mail/1.msg", "Welcome!\nmodem: no carrier\n"), ("mail/2.msg", "Hello\n")]
  first = each("/bbs/messages", "/bbs/messages/", "/bbs/messages/.")
  with_files(board_with_message(), files, () => {
    places = "--data mail --data {first} --data /bbs/messages --data /bbs/1.msg"
    expect run_command("report seen texts {places} --sweep")
      == CommandResult { exit_code: 1, stdout: expected }
  })
}

test "damage in a place that goes at any time is found, or isn't seen" with scenarios {
  place = each("/bbs/messages", "/bbs/messages/", "/bbs/messages/1.msg", "/bbs/messages/1.msg/")
  with_files(board_with_message(), [("/bbs/messages/1.msg", "disk full")], () => {
    operation = each(1..=60)
    (ran, removed) = sim.pause_at_file_operation(
      operation,
      1m,
      () => run_command("report seen texts --data {place} --sweep"),
      _ => scenarios.main_host().edit_disk(disk => {
        disk.files.retain((path, _) => not path.starts_with("/bbs/messages"))
        disk.folders.retain((path, _) => not path.starts_with("/bbs/messages"))
      }),
    )

    if operation == 60 { expect removed is none }  // So no operation was left out.
    if ran.stdout.contains(`byte 0: "disk full"`) {
      expect ran.exit_code == 1
    } else {
      gap = "Not seen: \"{place}\" couldn't be examined: no such file or folder\n"
      expect ran.exit_code == 3 and ran.stdout.count(gap) == 1
    }
  })
}

test "old damage alone gives exit code 0" with scenarios {
  expected = """
    {no_findings}OLD DAMAGE: "messages/1.msg"
      byte 9: "modem: no carrier"
    Swept 2 files: 0 damaged, 1 with old damage

    """
  files = [("messages/1.msg", "Welcome!\nmodem: no carrier\n"), ("messages/2.msg", "")]
  with_files([], files, () => {
    watch = history.encode([Entry.started(stamp(1))] + healthy_board())
    write_file("seen", watch.replace("1970-", "2099-"))
    expect run_command(sweep_messages) == CommandResult { stdout: expected }
  })
}

test "text that's written at any time during a sweep is never called old" with scenarios {
  // The file is read in several pieces, and the new text is in any one of them, or ends the last.
  was = each("disk full", "Welcome!\n") + " ".repeat(299_991)
  offset = each(100, 150_000, 299_991)
  now = "{was[..offset]}disk full{was[offset + 9..]}"
  with_files([], [("messages/1.msg", was[..])], () => {
    scenarios.wait(10s)
    started = Entry.started(Stamp { number: 1, time: Clock.now() })
    write_file("seen", history.encode([started] + healthy_board()))
    operation = each(1..=60)
    (ran, written) = sim.pause_at_file_operation(
      operation,
      1m,
      () => run_command(sweep_messages),
      _ => write_file("messages/1.msg", now),
    )

    if operation == 60 { expect written is none }  // So no operation was left out.
    (earlier, fresh) = ran.stdout.cut_text("DAMAGED: \"messages/1.msg\"\n")
    expect not earlier.contains("byte {offset}:")
    if fresh is some(lines) {
      expect written is not none and ran.exit_code == 1
      expect lines.starts_with("  byte ") and not lines.contains("DAMAGE")
      expect lines.ends_with("Swept 1 file: 1 damaged, 0 with old damage\n")
    } else {
      expect ran.exit_code == 0
      expect earlier.ends_with(
        "Swept 1 file: 0 damaged, {was.count("disk full")} with old damage\n"
      )
    }
  })
}
