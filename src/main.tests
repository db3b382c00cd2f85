// These run the real main on a simulated machine, with a history that's already recorded.
import file_details
import sim
import server/scenarios { CommandResult, read_file, run_command, write_file }
import ./examples {
  blind_spot, board, born_at, closed, exited, finished, forked, held_by, read_only, replaced, stamp,
  stay,
}
import ./history { BlindSpot, Entry, Fork }
import ./samples { ProcessId, Stamp }
import ./stays { Stay }

fn with_entries(entries: [Entry], scene: fn()) {
  scenarios.run(main, autostart: false, files: [("/bbs/1.msg", "Hi!\nmodem: no carrier\n")], () => {
    write_file("seen", history.encode([:started(stamp(1))]) + history.encode(entries))
    scene()
  })
}

// The log is rotated and then closed, and a message file takes its slot.
fn mishap() -> List<Entry> {
  finished([
    replaced(stay(901, ["/log", "/log.1"], 1, 2)),
    closed(stay(902, ["/log"], 3, 4)),
    stay(903, ["/bbs/1.msg"], 7, 9),
  ])
}

test "history shows each stay and its verdict" with scenarios {
  expected = """
    descriptor 2 of "bbs" (pid 40)
      1970-01-01T00:00:01.000Z  samples 1-2          first seen  file "/log", later "/log.1"
      1970-01-01T00:00:03.000Z  samples 3-4          rotation    file "/log", closed by sample 5
      1970-01-01T00:00:07.000Z  samples 7-9          DANGEROUS   file "/bbs/1.msg"

    """
  spelling = each("/bbs", "/bbs/", "../bbs/1.msg")
  with_entries(mishap(), () => {
    expect run_command("history seen --data {spelling}") == CommandResult { stdout: expected }
  })
}

test "a place that's gone is accepted only if the history has it" with scenarios {
  with_entries(finished([stay(901, ["/here/old/1.msg"])]), () => {
    for spelling in ["old", "old/", "./old/1.msg", "/here/old"] {
      expect run_command("history seen --data {spelling}").stdout.contains("SUSPECT")
    }

    refusal = run_command("history seen --data /bss")
    expect refusal.exit_code == 2 and refusal.stderr.contains("neither on the disk nor in")
  })
}

test "a file's name can't forge a line or drive the terminal" with scenarios {
  with_entries(finished([stay(901, ["/a\n\u{1b}[2J"])]), () => {
    expect run_command("history seen").stdout.contains(`file "/a\n\x1b[2J"`)
  })
}

test "search skips blank and repeated texts, and takes DOS line ends" with scenarios {
  with_entries([], () => {
    write_file("texts", "no carrier\r\n\r\n \nmodem:\nno carrier")
    expect run_command("search texts /bbs/1.msg") == CommandResult {
      exit_code: 1,
      stdout: "In \"/bbs/1.msg\"\n  byte 4: \"modem:\"\n  byte 11: \"no carrier\"\n",
    }

    write_file("texts", "disk full\n")
    expect run_command("search texts /bbs/1.msg")
      == CommandResult { stdout: "In \"/bbs/1.msg\"\n  no known text\n" }

    write_file("texts", "\n")
    expect run_command("search texts /bbs/1.msg")
      == CommandResult { exit_code: 2, stderr: "fdtwo: there's no text to search for\n" }
  })
}

test "a finding gives the old occupant's last sample and the new one's first" with scenarios {
  expected = """
    DANGEROUS: a data file took descriptor 2 of "bbs" (pid 40)
      old: file "/log", last in sample 4 at 1970-01-01T00:00:04.000Z
      new: file "/bbs/1.msg", first in sample 7 at 1970-01-01T00:00:07.000Z
    1 dangerous change, 0 suspects, 1 rotation, 0 ordinary reuses

    """
  with_entries(mishap(), () => {
    expect run_command("report seen --data /bbs")
      == CommandResult { exit_code: 1, stdout: expected }
    expect run_command("report seen --data /bbs --slot 3").stdout == expected
    expect run_command("report seen").exit_code == 2
  })
}

test "a data file that was there from the start is a suspect" with scenarios {
  expected = """
    SUSPECT: a data file is in descriptor 1 of "bbs" (pid 40)
      old: in no sample
      new: file "/bbs/1.msg", first in sample 1 at 1970-01-01T00:00:01.000Z
    0 dangerous changes, 1 suspect, 0 rotations, 0 ordinary reuses

    """
  with_entries(finished([stay(903, ["/bbs/1.msg"], descriptor: 1)]), () => {
    expect run_command("report seen --data /bbs")
      == CommandResult { exit_code: 1, stdout: expected }
  })
}

test "a board that wasn't fully seen isn't called clean" with scenarios {
  quiet = finished([stay(901, ["/log"]), stay(901, ["/log"], descriptor: 5)])
  (entries, gap) = each(
    (finished([]), "no sample has any"),
    (copy quiet[..1], "the watch is still running, or was cut short"),
    ([blind_spot(none)] + quiet, `the descriptors of "bbs" (pid 40) couldn't be read`),
    ([blind_spot(2)] + quiet, `descriptor 2 of "bbs" (pid 40) couldn't be read, first in sample 2`),
    (finished([stay(901, [])]), `descriptor 2 of "bbs" (pid 40) held a file with no path`),
  )

  with_entries(entries, () => {
    ran = run_command("report seen --data /bbs")
    expect ran.exit_code == 3 and ran.stdout.starts_with("Not seen: {gap}")
  })
}

test "a damaged history is refused, and isn't called clean" with scenarios {
  with_entries(finished([stay(901, ["/log"]), stay(903, ["/bbs/1.msg"], 2, 2)]), () => {
    expect run_command("report seen --data /bbs") == CommandResult {
      exit_code: 2,
      stderr: "fdtwo: that isn't a history, or it's damaged at line 3\n",
    }
  })
}

test "a descriptor that couldn't be read matters only if it's used for messages" with scenarios {
  with_entries([blind_spot(5)] + finished([stay(901, ["/log"], descriptor: 5)]), () => {
    expect run_command("report seen --data /bbs").exit_code == 0
    expect run_command("report seen --data /bbs --log /log").exit_code == 3
  })
}

test "another slot's reuse is ordinary, unless it's declared to carry messages" with scenarios {
  stays = [replaced(stay(901, ["/motd"], 1, 1, 3)), stay(903, ["/bbs/1.msg"], 2, 9, 3)]
  with_entries(finished(stays), () => {
    expect run_command("report seen --data /bbs") == CommandResult {
      stdout: "0 dangerous changes, 0 suspects, 0 rotations, 1 ordinary reuse\n",
    }

    expect run_command("report seen --data /bbs --slot 3").exit_code == 1
  })
}

test "each affected file is searched once, even after one that's gone" with scenarios {
  stays = [
    stay(904, ["/bbs/0.msg"], descriptor: 1),
    replaced(stay(903, ["/bbs/1.msg"])),
    stay(905, ["/bbs/1.msg"], 2, 2),
  ]

  ending = """
    Not seen: the affected file can't be found at "/bbs/1.msg"; trying what's there now
    In "/bbs/0.msg"
      couldn't be searched: no such file or folder
    In "/bbs/1.msg"
      byte 11: "no carrier"
    1 dangerous change, 2 suspects, 0 rotations, 0 ordinary reuses

    """
  with_entries(finished(stays), () => {
    write_file("texts", "no carrier\n")
    ran = run_command("report seen texts --data /bbs")
    expect ran.exit_code == 1 and ran.stdout.ends_with(ending)
  })
}

test "a log that's inherited after it was moved among the data is still a log" with scenarios {
  var parents = stay(901, ["/bbs/error.log", "/bbs/error.log.1"], 1, 9)
  parents.occupant.file.born = 100

  // If it was born at another time, it's a data file that only has the log's inode.
  (born, exit_code) = each((100, 0), (200, 1))
  var childs = stay(901, ["/bbs/error.log.1"], 5, 9)
  childs.slot.process.pid = 41
  childs.occupant.file.born = born

  with_entries(finished([parents, childs]), () => {
    expect run_command("report seen --data /bbs --log /bbs/error.log").exit_code == exit_code
  })
}

test "an inherited slot that wasn't fully seen isn't called clean" with scenarios {
  parent = ProcessId { pid: 39, started: 5 }
  var log = stay(901, ["/log"], descriptor: 5)
  log.slot.process = parent

  // Without the fork, it's a history from before those were recorded.
  fork = Entry.fork(Fork { child: board, parent, noticed: stamp(2) })
  (forks, exit_code) = each((List.filled(1, fork), 3), (List<Entry>(), 0))
  unseen = each(blind_spot(5), :stay(stay(902, [], 2, 2, 5)))
  with_entries(forks + [unseen] + finished([log]), () => {
    expect run_command("report seen --data /bbs --log /log").exit_code == exit_code
  })
}

fn expect_report(stays: [Stay], exit_code: u8, stdout: Str) {
  with_entries(finished(stays), () => {
    expect run_command("report seen --data /bbs/messages --log /bbs/error.log")
      == CommandResult { exit_code, stdout }
  })
}

// A draft is written on descriptor 2 and closed. A message with its inode is then read on 3.
fn draft_and_message(draft_born: Int?, message_born: Int?) -> List<Stay> {
  [
    born_at(11000, replaced(stay(11, ["/bbs/error.log"], 1, 2))),
    born_at(draft_born, closed(stay(12, ["/bbs/draft"], 3, 4))),
    born_at(message_born, read_only(stay(12, ["/bbs/messages/3.msg"], 7, 9, 3))),
  ]
}

test "a draft that becomes a message after it's closed is data" with scenarios {
  expected = """
    DANGEROUS: a data file took descriptor 2 of "bbs" (pid 40)
      old: file "/bbs/error.log", last in sample 2 at 1970-01-01T00:00:02.000Z
      new: file "/bbs/draft", later "/bbs/messages/3.msg", first in sample 3 at 1970-01-01T00:00:03.000Z
    1 dangerous change, 0 suspects, 0 rotations, 0 ordinary reuses

    """
  expect_report(draft_and_message(12000, 12000), 1, expected)
}

test "an inode alone doesn't make a draft and a message the same file" with scenarios {
  stays = each(draft_and_message(12000, 99000), draft_and_message(none, none))
  expect_report(stays, 0, "0 dangerous changes, 0 suspects, 0 rotations, 1 ordinary reuse\n")
}

test "a log that's moved among the data after it's closed is still a log" with scenarios {
  stays = [
    born_at(11000, closed(stay(11, ["/bbs/error.log"], 1, 2))),
    born_at(11000, read_only(stay(11, ["/bbs/messages/old.log"], 7, 9, 3))),
  ]

  expect_report(stays, 0, "0 dangerous changes, 0 suspects, 0 rotations, 0 ordinary reuses\n")
}

test "two logs that are later archived under one name aren't a rotation" with scenarios {
  stays = [
    born_at(1, replaced(stay(11, ["/logs/errors"], 1, 2))),
    born_at(2, closed(stay(12, ["/logs/calls"], 3, 4))),
    born_at(1, read_only(closed(stay(11, ["/tmp/archive"], 6, 6, 3)))),
    born_at(2, read_only(stay(12, ["/tmp/archive"], 8, 9, 4))),
  ]

  with_entries(finished(stays), () => {
    expect run_command("report seen --data /bbs --log /logs").stdout
      == "0 dangerous changes, 0 suspects, 0 rotations, 1 ordinary reuse\n"
  })
}

// The board opens a fresh log, which gets descriptor 4, and then closes the old one on 3.
fn rotated_into_four() -> List<Stay> {
  [
    born_at(11000, closed(stay(11, ["/bbs/error.log"], 1, 2, 3))),
    born_at(12000, stay(12, ["/bbs/error.log"], 3, 9, 4)),
  ]
}

test "a fresh log in another slot is a rotation, and opening it again isn't" with scenarios {
  expected = """
    descriptor 3 of "bbs" (pid 40)
      1970-01-01T00:00:01.000Z  samples 1-2          first seen  file "/bbs/error.log", closed by sample 3
    descriptor 4 of "bbs" (pid 40)
      1970-01-01T00:00:03.000Z  samples 3-9          rotation    file "/bbs/error.log"
    descriptor 5 of "bbs" (pid 40)
      1970-01-01T00:00:06.000Z  samples 6-9          first seen  file "/bbs/error.log"

    """
  again = born_at(12000, stay(12, ["/bbs/error.log"], 6, 9, 5))
  with_entries(finished(rotated_into_four() + [again]), () => {
    expect run_command("history seen --log /bbs/error.log") == CommandResult { stdout: expected }
  })
}

test "the slot that a rotated log left is still a message slot" with scenarios {
  expected = """
    DANGEROUS: a data file took descriptor 3 of "bbs" (pid 40)
      old: file "/bbs/error.log", last in sample 2 at 1970-01-01T00:00:02.000Z
      new: file "/bbs/messages/1.msg", first in sample 5 at 1970-01-01T00:00:05.000Z
    1 dangerous change, 0 suspects, 1 rotation, 0 ordinary reuses

    """
  message = born_at(13000, stay(13, ["/bbs/messages/1.msg"], 5, 9, 3))
  expect_report(rotated_into_four() + [message], 1, expected)
}

test "a fresh log that's prepared under another name is one rotation" with scenarios {
  stays = [
    born_at(1, closed(stay(11, ["/bbs/error.log"], 1, 4, 3))),
    born_at(2, closed(stay(12, ["/tmp/fresh"], 3, 3, 4))),
    born_at(2, stay(12, ["/bbs/error.log"], 5, 9, 5)),
  ]

  with_entries(finished(stays), () => {
    expect run_command("report seen --data /bbs --log /bbs/error.log").stdout
      == "0 dangerous changes, 0 suspects, 1 rotation, 0 ordinary reuses\n"
  })
}

test "a file with no time of birth isn't fresh if its inode was written before" with scenarios {
  (earlier_inode, rotations) = each((12, "0 rotations"), (13, "1 rotation"))
  stays = [
    closed(stay(11, ["/bbs/error.log"], 1, 4, 3)),
    closed(stay(earlier_inode, ["/bbs/messages/1.msg"], 3, 3, 4)),
    stay(12, ["/bbs/error.log"], 5, 9, 5),
  ]

  expect_report(stays, 0, "0 dangerous changes, 0 suspects, {rotations}, 0 ordinary reuses\n")
}

test "a file that only shared an affected file's inode isn't searched" with scenarios {
  stays = [closed(stay(903, ["/bbs/1.msg"])), stay(903, ["/log"], 5, 9, 3)]
  ending = """
    In "/bbs/1.msg"
      byte 11: "no carrier"
    0 dangerous changes, 1 suspect, 0 rotations, 0 ordinary reuses

    """
  with_entries(finished(stays), () => {
    for path in ["texts", "/log"] { write_file(path, "no carrier\n") }
    expect run_command("report seen texts --data /bbs").stdout.ends_with(ending)
  })
}

test "a data file that may have taken a log's slot and inode isn't called clean" with scenarios {
  // The log was removed and closed, and a new message got both its inode and its descriptor.
  merged = stay(11, ["/bbs/error.log", "/bbs/messages/1.msg"], 1, 9)
  summary = "0 dangerous changes, 0 suspects, 0 rotations, 0 ordinary reuses\n"
  gap = """
    Not seen: whether the log in descriptor 2 of "bbs" (pid 40) was moved, or a data file got its inode: file "/bbs/error.log", later "/bbs/messages/1.msg", from sample 1 at 1970-01-01T00:00:01.000Z

    """
  expect_report([merged], 3, gap + summary)

  // A time of birth shows that it's the log itself.
  expect_report([born_at(11000, merged)], 0, summary)
}

test "a file among the data that only has a draft's name isn't that draft" with scenarios {
  stays = [
    born_at(11000, replaced(stay(11, ["/bbs/error.log"], 1, 2))),
    born_at(12000, closed(stay(12, ["/bbs/draft"], 3, 4))),
  ]

  with_entries(finished(stays), () => {
    write_file("texts", "modem: no carrier\n")
    for path in ["messages/draft", "messages/sub/3.msg"] { write_file(path, "Hello\n") }
    expect run_command("report seen texts --data messages --log /bbs/error.log") == CommandResult {
      stdout: "0 dangerous changes, 0 suspects, 0 rotations, 1 ordinary reuse\n",
    }
  })
}

test "a data folder that can't be listed isn't called clean" with scenarios {
  expected = """
    Not seen: "/bbs/private" couldn't be examined: access is denied
    0 dangerous changes, 0 suspects, 0 rotations, 0 ordinary reuses

    """
  with_entries(finished([stay(901, ["/log"])]), () => {
    write_file("/bbs/private/2.msg", "")
    scenarios.main_host().edit_disk(disk => disk.denied = ["/bbs/private"])
    expect run_command("report seen --data /bbs")
      == CommandResult { exit_code: 3, stdout: expected }
  })
}

const no_log = "Not seen: no sample has a --log open for writing; name its descriptor with --slot\n"

test "a log that was renamed before the watch doesn't let damage pass as clean" with scenarios {
  stays = [
    born_at(11000, replaced(stay(11, ["/bbs/error.log.1"], 1, 2, 3))),
    born_at(12000, stay(12, ["/bbs/messages/1.msg"], 3, 9, 3)),
  ]

  named = """
    DANGEROUS: a data file took descriptor 3 of "bbs" (pid 40)
      old: file "/bbs/error.log.1", last in sample 2 at 1970-01-01T00:00:02.000Z
      new: file "/bbs/messages/1.msg", first in sample 3 at 1970-01-01T00:00:03.000Z
    1 dangerous change, 0 suspects, 0 rotations, 0 ordinary reuses

    """
  with_entries(finished(stays), () => {
    write_file("error.log", "")
    command = "report seen --data /bbs/messages --log error.log"
    expect run_command(command) == CommandResult {
      exit_code: 3,
      stdout: no_log + "0 dangerous changes, 0 suspects, 0 rotations, 1 ordinary reuse\n",
    }

    expect run_command("{command} --slot 3") == CommandResult { exit_code: 1, stdout: named }
  })
}

test "a log that's only read leaves its slot unknown, and that's said first" with scenarios {
  stays = [
    born_at(11000, read_only(stay(11, ["/bbs/error.log"], 1, 9, 3))),
    born_at(12000, stay(12, ["/bbs/messages/1.msg"], 1, 9, 2)),
    born_at(13000, stay(13, [], 1, 9, 1)),
  ]

  expected = """
    SUSPECT: a data file is in descriptor 2 of "bbs" (pid 40)
      old: in no sample
      new: file "/bbs/messages/1.msg", first in sample 1 at 1970-01-01T00:00:01.000Z
    {no_log}Not seen: descriptor 1 of "bbs" (pid 40) held a file with no path, from sample 1 at 1970-01-01T00:00:01.000Z
    0 dangerous changes, 1 suspect, 0 rotations, 0 ordinary reuses

    """
  expect_report(stays, 1, expected)
}

test "an unwritten log is mentioned only if it's declared, and no slot is named" with scenarios {
  (options, is_mentioned) =
    each(("", false), (" --log /log", true), (" --log /log --slot 2", false))
  with_entries(finished([read_only(stay(901, ["/log"], descriptor: 3))]), () => {
    ran = run_command("report seen --data /bbs{options}")
    expect ran.stdout.starts_with(no_log) == is_mentioned
    expect ran.exit_code == if is_mentioned { 3 } else { 0 }
  })
}

test "one declared log that's open for writing is enough" with scenarios {
  stays = [
    born_at(11000, stay(11, ["/bbs/error.log"], 1, 9, 3)),
    born_at(12000, stay(12, ["/bbs/messages/1.msg"], 3, 9, 4)),
  ]

  with_entries(finished(stays), () => {
    write_file("other.log", "")
    expect run_command("report seen --data /bbs/messages --log /bbs/error.log --log other.log")
      == CommandResult {
        stdout: "0 dangerous changes, 0 suspects, 0 rotations, 0 ordinary reuses\n",
      }
  })
}

test "each name that matched nothing is listed once, before all else" with scenarios {
  expected = """
    Not seen: no process was named "no-such-tosser"
    Not seen: no process was named "no-such-board-at-all"
    {no_log}Not seen: no sample has any of the board's descriptors
    0 dangerous changes, 0 suspects, 0 rotations, 0 ordinary reuses

    """
  names = "--name no-such-tosser --name no-such-board-at-all --name no-such-tosser"
  with_entries([], () => {
    for path in ["/proc/uptime", "error.log"] { write_file(path, "") }
    expect run_command("watch named {names} --samples 2") == CommandResult {}
    expect run_command("report named --data /bbs --log error.log")
      == CommandResult { exit_code: 3, stdout: expected }
  })
}

test "only a report with texts can sweep" with scenarios {
  command = each("report seen --data /bbs", "report seen", "history seen --data /bbs")
  with_entries(mishap(), () => {
    ran = run_command("{command} --sweep")
    expect ran.exit_code == 2 and ran.stdout == "" and ran.stderr.contains("--sweep")
  })
}

const no_findings = "0 dangerous changes, 0 suspects, 0 rotations, 0 ordinary reuses\n"
const sweep_messages = "report seen texts --data messages --log /bbs/error.log --sweep"

const two_is_vacant = "VACANT: descriptor 2 of \"bbs\" (pid 40) was closed in 7 samples, "
  + "first in sample 3 at 1970-01-01T00:00:03.000Z\n"

fn board_with(second: Stay) -> List<Entry> {
  finished([stay(910, ["/bbs/out"], 1, 9, 1), second, stay(911, ["/bbs/error.log"], 1, 9, 3)])
}

fn healthy_board() -> List<Entry> { board_with(stay(912, ["/bbs/err"], 1, 9)) }

fn with_files(entries: [Entry], files: [(Str, Str)], scene: fn()) {
  with_entries(entries, () => {
    write_file("texts", "modem: no carrier\ndisk full\n")
    for (path, contents) in files { write_file(path, contents) }
    scene()
  })
}

test "a sweep finds the damage that no sample saw" with scenarios {
  files = [
    ("messages/1.msg", "Welcome!\n"),
    ("messages/2.msg", "disk full\nHi\nmodem: no carrier\n"),
    ("messages/sub/3.msg", "Welcome!\nmodem: no carrier\n"),
  ]

  expected = """
    {no_findings}{two_is_vacant}DAMAGED: "messages/2.msg"
      byte 0: "disk full"
      byte 13: "modem: no carrier"
    DAMAGED: "messages/sub/3.msg"
      byte 9: "modem: no carrier"
    Swept 3 files: 2 damaged, 0 with old damage

    """
  with_files(board_with(closed(stay(912, ["/bbs/err"], 1, 2))), files, () => {
    expect run_command(sweep_messages) == CommandResult { exit_code: 1, stdout: expected }
    expect run_command(sweep_messages.trim_suffix(" --sweep"))
      == CommandResult { stdout: no_findings }
  })
}

test "a vacant slot alone doesn't change the exit code" with scenarios {
  with_files(board_with(closed(stay(912, ["/bbs/err"], 1, 2))), [("messages/1.msg", "Hi")], () => {
    expect run_command(sweep_messages) == CommandResult {
      stdout: no_findings + two_is_vacant + "Swept 1 file: 0 damaged, 0 with old damage\n",
    }
  })
}

test "damage outweighs what the watch didn't see, which outweighs a clean sweep" with scenarios {
  (contents, exit_code) = each(("disk full", 1), ("Welcome!", 3))
  with_files(each([blind_spot(2)] + healthy_board(), copy healthy_board()[..3]), [], () => {
    write_file("messages/1.msg", contents)
    expect run_command(sweep_messages).exit_code == exit_code
  })
}

test "a swept file is named from its --data as that was given" with scenarios {
  (given, name) = each(
    ("messages/", "messages/1.msg"),
    ("./messages/.", "./messages/./1.msg"),
    ("messages/../messages//", "messages/../messages//1.msg"),
    ("messages//1.msg", "messages//1.msg"),
    ("messages/1.msg/", "messages/1.msg"),
    ("messages/1.msg//", "messages/1.msg"),
    ("messages --data /here/messages --data messages", "/here/messages/1.msg"),
  )

  with_files(healthy_board(), [("messages/1.msg", "disk full")], () => {
    expect run_command("report seen texts --sweep --data {given}").stdout
      == no_findings
        + "DAMAGED: \"{name}\"\n  byte 0: \"disk full\"\nSwept 1 file: 1 damaged, 0 with old damage\n"
  })
}

const none_swept = "Swept 0 files: 0 damaged, 0 with old damage\n"
const lost_messages = `Not seen: "/bbs/messages" couldn't be examined: no such file or folder`

fn board_with_message() -> List<Entry> {
  [Entry.stay(stay(913, ["/bbs/messages/1.msg"], 1, 9, 5))] + healthy_board()
}

test "a place that has gone isn't called clean by a sweep, and only by a sweep" with scenarios {
  with_files(board_with_message(), [], () => {
    command = "report seen texts --data /bbs/messages"
    expect run_command(command) == CommandResult { stdout: no_findings }
    expect run_command("{command} --sweep")
      == CommandResult { exit_code: 3, stdout: "{no_findings}{lost_messages}\n{none_swept}" }
  })
}

test "a place that has gone is listed once, in its turn, and the sweep goes on" with scenarios {
  expected = """
    {no_findings}DAMAGED: "/bbs/1.msg"
      byte 4: "modem: no carrier"
    {lost_messages}
    DAMAGED: "mail/1.msg"
      byte 9: "modem: no carrier"
    Swept 3 files: 2 damaged, 0 with old damage

    """
  files = [("mail/1.msg", "Welcome!\nmodem: no carrier\n"), ("mail/2.msg", "Hello\n")]
  first = each("/bbs/messages", "/bbs/messages/", "/bbs/messages/.")
  with_files(board_with_message(), files, () => {
    places = "--data mail --data {first} --data /bbs/messages --data /bbs/1.msg"
    expect run_command("report seen texts {places} --sweep")
      == CommandResult { exit_code: 1, stdout: expected }
  })
}

test "damage in a place that goes at any time is found, or isn't seen" with scenarios {
  place = each("/bbs/messages", "/bbs/messages/", "/bbs/messages/1.msg", "/bbs/messages/1.msg/")
  with_files(board_with_message(), [("/bbs/messages/1.msg", "disk full")], () => {
    operation = each(1..=60)
    (ran, removed) = sim.pause_at_file_operation(
      operation,
      1m,
      () => run_command("report seen texts --data {place} --sweep"),
      _ => scenarios.main_host().edit_disk(disk => {
        disk.files.retain((path, _) => not path.starts_with("/bbs/messages"))
        disk.folders.retain((path, _) => not path.starts_with("/bbs/messages"))
      }),
    )

    if operation == 60 { expect removed is none }  // So no operation was left out.
    if ran.stdout.contains(`byte 0: "disk full"`) {
      expect ran.exit_code == 1
    } else {
      gap = "Not seen: \"{place}\" couldn't be examined: no such file or folder\n"
      expect ran.exit_code == 3 and ran.stdout.count(gap) == 1
    }
  })
}

test "a file that a sweep can't read is listed in its turn, and a folder only once" with scenarios {
  names = ["messages/1.msg", "messages/2.msg", "messages/3.msg", "messages/private/4.msg"]
  expected = """
    Not seen: "/here/messages/private" couldn't be examined: access is denied
    {no_findings}DAMAGED: "messages/1.msg"
      byte 0: "disk full"
    Not seen: "messages/2.msg" couldn't be examined: access is denied
    DAMAGED: "messages/3.msg"
      byte 0: "disk full"
    Swept 2 files: 2 damaged, 0 with old damage

    """
  with_files(healthy_board(), names.map(name => (name, "disk full")), () => {
    scenarios.main_host().edit_disk(disk => disk.denied = ["messages/2.msg", "messages/private"])
    expect run_command(sweep_messages) == CommandResult { exit_code: 1, stdout: expected }
  })
}

test "a sweep takes the data in byte order, but not the logs, history or texts" with scenarios {
  files = [
    ("a/1.msg", "disk full\n"),
    ("a.msg", "a disk full\n"),
    ("B.msg", "B: disk full\n"),
    ("logs/error.log", "disk full\n"),
    ("logs/kept.msg", "kept disk full\n"),
    ("z.msg", "Disk full\n"),
    ("/other.msg", "disk full\n"),
  ]

  expected = """
    {no_findings}DAMAGED: "../here/B.msg"
      byte 3: "disk full"
    DAMAGED: "../here/a.msg"
      byte 2: "disk full"
    DAMAGED: "../here/a/1.msg"
      byte 0: "disk full"
    DAMAGED: "../here/logs/kept.msg"
      byte 5: "disk full"
    Swept 5 files: 4 damaged, 0 with old damage

    """
  places = "--data ../here/a --data ../here/ --log logs --data ../here/logs/kept.msg"
  with_files(healthy_board(), files, () => {
    expect run_command("report seen texts {places} --slot 2 --sweep")
      == CommandResult { exit_code: 1, stdout: expected }
  })
}

test "a file that's searched for a finding isn't swept, unless that search failed" with scenarios {
  (denied, ending) = each(
    ("/nothing", "  byte 4: \"modem: no carrier\"\n"),
    ("/bbs/1.msg", "Not seen: \"/bbs/1.msg\" couldn't be examined: access is denied\n"),
  )

  with_files(board_with(stay(903, ["/bbs/1.msg"], 1, 9)), [], () => {
    scenarios.main_host().edit_disk(disk => disk.denied = [denied])
    ran = run_command("report seen texts --data /bbs --sweep")
    expect ran.exit_code == 1 and ran.stdout.count(ending) == 1
    expect ran.stdout.ends_with(none_swept)
  })
}

test "old damage alone gives exit code 0" with scenarios {
  expected = """
    {no_findings}OLD DAMAGE: "messages/1.msg"
      byte 9: "modem: no carrier"
    Swept 2 files: 0 damaged, 1 with old damage

    """
  files = [("messages/1.msg", "Welcome!\nmodem: no carrier\n"), ("messages/2.msg", "")]
  with_files([], files, () => {
    watch = history.encode([Entry.started(stamp(1))] + healthy_board())
    write_file("seen", watch.replace("1970-", "2099-"))
    expect run_command(sweep_messages) == CommandResult { stdout: expected }
  })
}

test "text that's written at any time during a sweep is never called old" with scenarios {
  // The file is read in several pieces, and the new text is in any one of them, or ends the last.
  was = each("disk full", "Welcome!\n") + " ".repeat(299_991)
  offset = each(100, 150_000, 299_991)
  now = "{was[..offset]}disk full{was[offset + 9..]}"
  with_files([], [("messages/1.msg", was[..])], () => {
    scenarios.wait(10s)
    started = Entry.started(Stamp { number: 1, time: Clock.now() })
    write_file("seen", history.encode([started] + healthy_board()))
    operation = each(1..=60)
    (ran, written) = sim.pause_at_file_operation(
      operation,
      1m,
      () => run_command(sweep_messages),
      _ => write_file("messages/1.msg", now),
    )

    if operation == 60 { expect written is none }  // So no operation was left out.
    (earlier, fresh) = ran.stdout.cut_text("DAMAGED: \"messages/1.msg\"\n")
    expect not earlier.contains("byte {offset}:")
    if fresh is some(lines) {
      expect written is not none and ran.exit_code == 1
      expect lines.starts_with("  byte ") and not lines.contains("DAMAGE")
      expect lines.ends_with("Swept 1 file: 1 damaged, 0 with old damage\n")
    } else {
      expect ran.exit_code == 0
      expect earlier.ends_with(
        "Swept 1 file: 0 damaged, {was.count("disk full")} with old damage\n"
      )
    }
  })
}

// The names in a folder, at any depth.
fn files_below(folder: Str) -> List<Text> {
  var names = List<Text>()
  scenarios.main_host().edit_disk(disk => names = disk.files.keys())
  names.filter(name => name.trim_prefix("/here/").starts_with(folder))
}

test "a saved report is what would have been printed, with the same exit code" with scenarios {
  (entries, options, exit_code) = each(
    (healthy_board(), "texts --data messages", 0),
    (healthy_board(), "texts --data messages --sweep", 1),
    (copy healthy_board()[..3], "--data messages", 3),
    (mishap(), "texts --data /bbs --data messages --sweep", 1),
  )

  // The offsets in this file fill the buffer more than once.
  files = [("messages/1.msg", "Welcome!\n"), ("messages/2.msg", "disk full\n".repeat(6000)[..])]
  with_files(entries, files, () => {
    printed = run_command("report seen {options}")
    expect printed.exit_code == exit_code
    expect run_command("report seen {options} --output report.txt")
      == CommandResult { exit_code: printed.exit_code }
    expect read_file("report.txt") == printed.stdout
  })
}

test "a report that can't be saved names its file, and leaves nothing behind" with scenarios {
  (output, free_bytes) = each(("reports/nightly.txt", 10), ("reports/nowhere/report.txt", 9999))
  with_files(healthy_board(), [("messages/1.msg", "Welcome!\n"), ("reports/kept", "")], () => {
    scenarios.main_host().edit_disk(disk => disk.free_bytes = free_bytes)
    ran = run_command("report seen texts --data messages --output {output}")
    expect ran.exit_code == 2 and ran.stdout == "" and ran.stderr.contains(output)
    expect files_below("reports") == ["reports/kept"]
    scenarios.main_host().edit_disk(disk => { expect not disk.is_folder("reports/nowhere") })
  })
}

test "only a report can be saved" with scenarios {
  command = each("history seen", "search texts /bbs/1.msg", "watch later --name bbs")
  with_files(healthy_board(), [], () => {
    ran = run_command("{command} --output report.txt")
    expect ran.exit_code == 2 and ran.stdout == "" and ran.stderr.contains("--output")
    expect read_file("report.txt") is none
  })
}

test "a saved report replaces the last one, unless the run fails" with scenarios {
  files = [
    ("messages/1.msg", "Welcome!\n"),
    ("messages/2.msg", "Goodbye!\nmodem: no carrier\n"),
    (
      "reports/nightly.txt",
      "DAMAGED: \"messages/3.msg\"\n  byte 0: \"stale text\"\n".repeat(6)[..],
    ),
  ]

  expected = """
    {no_findings}DAMAGED: "messages/2.msg"
      byte 9: "modem: no carrier"
    Swept 2 files: 1 damaged, 0 with old damage

    """
  (mistyped, named) = each(
    ("seen texts --data mesages", "mesages"),
    ("sen texts --data messages", "sen"),
    ("seen txts --data messages", "txts"),
    ("seen --data messages", "TEXTS"),
  )

  with_files(healthy_board(), files, () => {
    nightly = "--sweep --output reports/nightly.txt"
    expect run_command("report seen texts --data messages {nightly}")
      == CommandResult { exit_code: 1 }
    expect read_file("reports/nightly.txt") == expected

    ran = run_command("report {mistyped} {nightly}")
    expect ran.exit_code == 2 and ran.stdout == "" and ran.stderr.contains(named)
    expect read_file("reports/nightly.txt") == expected
    expect files_below("reports") == ["reports/nightly.txt"]
  })
}

test "a saved report never replaces a file of the board's, or its own input" with scenarios {
  boards = "it's one of the board's files"
  (output, why) = each(
    ("messages/1.msg", boards),
    ("logs/../messages/./1.msg", boards),
    ("logs/calls", boards),
    ("/bbs/err", boards),
    ("./seen", "it's the history or the texts"),
    ("texts", "it's the history or the texts"),
  )

  files = [("messages/1.msg", "Welcome!\n"), ("logs/calls", "Ring\n"), ("/bbs/err", "Oops\n")]
  with_files(healthy_board(), files, () => {
    before = read_file(output)
    expect run_command("report seen texts --data messages --log logs --slot 2 --output {output}")
      == CommandResult {
        exit_code: 2,
        stderr: "fdtwo: the report can't be saved at {output.replace("/./", "/")}: {why}\n",
      }

    expect before is not none and read_file(output) == before
  })
}

test "a report isn't saved at a free name among the board's files" with scenarios {
  output = each("messages/mon.txt", "logs/nightly.txt", "/bbs/err")
  files = [("messages/1.msg", "Welcome!\nmodem: no carrier\n"), ("logs/error.log", "disk full\n")]
  with_files(healthy_board(), files, () => {
    sweep = "report seen texts --data messages --log logs --slot 2 --sweep"
    ran = run_command("{sweep} --output {output}")
    expect ran.exit_code == 2 and ran.stdout == "" and ran.stderr.contains(output)
    expect read_file(output) is none
    expect run_command(sweep).stdout.ends_with("Swept 1 file: 1 damaged, 0 with old damage\n")
  })
}

test "a report replaces a file that's only named like the data" with scenarios {
  output = each("messages.txt", "messages2/1.msg", "messages/../report.txt", "/bbs/err.txt")
  with_files(healthy_board(), [("messages/1.msg", ""), ("messages/private/2.msg", "")], () => {
    plain = output.trim_prefix("messages/../")  // write_file would take .. for a folder's name.
    write_file(plain, "stale")
    scenarios.main_host().edit_disk(disk => disk.denied = ["messages/private"])
    command = "report seen --data messages"
    expect run_command("{command} --output {output}") == CommandResult { exit_code: 3 }
    expect read_file(plain) == run_command(command).stdout
  })
}

test "a message that takes a report's name at any time is kept" with scenarios {
  with_files(healthy_board(), [("messages/1.msg", "Welcome!\n")], () => {
    operation = each(1..=60)
    (ran, posted) = sim.pause_at_file_operation(
      operation,
      1m,
      () => run_command("report seen --data messages --output messages/2.msg"),
      _ => write_file("messages/2.msg", "Goodbye!\n"),
    )

    if operation == 60 { expect posted is none }  // So no operation was left out.
    expect ran.exit_code == 2
    expect read_file("messages/2.msg") == posted.map(_ => "Goodbye!\n")
    expect files_below("messages").size == if posted is none { 1 } else { 2 }
  })
}

const save_nightly = "report seen texts --data messages --output reports/nightly.txt"

fn with_last_report(scene: fn()) {
  with_files(healthy_board(), [("messages/1.msg", "Hi"), ("reports/nightly.txt", "stale")], scene)
}

// Returns false if the name is taken.
fn link_to_message(path: Path) -> Bool {
  var is_linked = true
  scenarios.main_host().edit_disk(disk => with Fs, Disk, FileInfo, FileControl = edit disk {
    file_details.make_symlink("../messages/1.msg", path) catch _ { is_linked = false }
  })

  is_linked
}

test "a link that takes a report's name at any time before the rename is kept" with scenarios {
  with_last_report(() => {
    var replaced_at = List<Int>()
    for operation in 1..99 {
      (ran, is_linked) = sim.pause_at_file_operation(
        operation,
        1m,
        () => run_command("report seen --data messages --output reports/{operation}.txt"),
        _ => link_to_message("reports/{operation}.txt"),
      )

      // The report has its name by now. The rename takes two operations, and can't be made to
      // spare a link.
      if is_linked != true {
        expect replaced_at.all(earlier => earlier >= operation - 2)
        return
      }

      expect read_file("messages/1.msg") == "Hi"
      if files_below("reports").any(name => name.ends_with("/{operation}.txt")) {
        replaced_at.push(operation)
      } else {
        expect ran.exit_code == 2 and ran.stderr.contains("reports/{operation}.txt")
        expect files_below("reports") == ["reports/nightly.txt"]
      }
    }

    panic("a save makes more calls than this tries")
  })
}

test "a kill, a power cut or a failing disk leaves the old report or the new" with scenarios {
  with_last_report(() => {
    (ran, now) = simulate(() => (run_command(save_nightly), read_file("reports/nightly.txt")))
    gap = "Not seen: \"/here/messages\" couldn't be examined"
    reasons = ["the system reported an error", "it's busy"]
    shows_gap = reasons.any(reason => now == "{gap}: {reason}\n{no_findings}")
    is_killed = ran.exit_code is 137 | 143  // by SIGKILL or a power cut, or by SIGTERM
    match ran.exit_code {
      0 => expect now == no_findings
      2 => {
        expect now == "stale"
        expect files_below("reports").size == 1 or Disk.unlink returned :failed(_)
      }
      3 => expect shows_gap
      else => expect is_killed and (now == "stale" or now == no_findings or shows_gap)
    }

    scenarios.power_loss()
    later = read_file("reports/nightly.txt")
    may_be_undone = is_killed or ran.stderr.contains("may not outlast a power cut")
    expect later == now or (later == "stale" and may_be_undone)
  })
}

test "two reports that are saved at once aren't mixed" with scenarios {
  with_last_report(() => scenarios.check_concurrent(save_nightly, "{save_nightly} --sweep"))
}

test "history takes the oldest process first, and says how each stay ended" with scenarios {
  var pipe = read_only(stay(5, [], 1, 9, 0))
  pipe.occupant.kind = :pipe
  var doors = born_at(13000, exited(read_only(stay(13, ["/bbs/messages/1.msg"], 5, 6, 1))))
  doors.slot.process = ProcessId { pid: 7, started: 200 }
  stays = [
    born_at(11000, replaced(stay(11, ["/bbs/error.log", "/bbs/error.log.1"], 1, 2))),
    pipe,
    born_at(12000, closed(stay(12, ["/bbs/error.log"], 3, 4))),
    Stay { ..doors, program: "door" },
    born_at(13000, replaced(stay(13, ["/bbs/messages/1.msg"], 7, 7))),
    born_at(14000, stay(14, ["/bbs/motd"], 8, 9)),
  ]

  expected = """
    descriptor 0 of "bbs" (pid 40)
      1970-01-01T00:00:01.000Z  samples 1-9          first seen  unnamed pipe #5 (read-only)
    descriptor 2 of "bbs" (pid 40)
      1970-01-01T00:00:01.000Z  samples 1-2          first seen  file "/bbs/error.log", later "/bbs/error.log.1"
      1970-01-01T00:00:03.000Z  samples 3-4          rotation    file "/bbs/error.log", closed by sample 5
      1970-01-01T00:00:07.000Z  samples 7-7          DANGEROUS   file "/bbs/messages/1.msg"
      1970-01-01T00:00:08.000Z  samples 8-9          reuse       file "/bbs/motd"
    descriptor 1 of "door" (pid 7)
      1970-01-01T00:00:05.000Z  samples 5-6          SUSPECT     file "/bbs/messages/1.msg" (read-only), exited by sample 7

    """
  with_entries(finished(stays), () => {
    expect run_command("history seen --data /bbs/messages") == CommandResult { stdout: expected }
  })
}

test "search gives overlapping matches, and escapes what isn't ASCII" with scenarios {
  expected = """
    In "1.msg"
      byte 3: "no carrier"
      byte 6: "carrier"
      byte 14: "abab"
      byte 16: "abab"
      byte 21: "caf\\xc3\\xa9"
    In "\\xc3\\xa9.msg"
      no known text

    """
  with_entries([], () => {
    write_file("texts", "\u{feff}no carrier\r\n\r\ncarrier\r\nno carrier\r\nabab\r\ncafé\r\n")
    write_file("1.msg", "Hi\nno carrier\nababab café\n")
    write_file("é.msg", "No Carrier\n")
    expect run_command("search texts 1.msg é.msg")
      == CommandResult { exit_code: 1, stdout: expected }
  })
}

test "search stops at the first file that it can't read" with scenarios {
  with_entries([], () => {
    for path in ["texts", "1.msg", "2.msg"] { write_file(path, "disk full\n") }
    ran = run_command("search texts 1.msg gone.msg 2.msg")
    expect ran.exit_code == 2 and ran.stderr.contains("gone.msg")
    expect ran.stdout == "In \"1.msg\"\n  byte 0: \"disk full\"\n"
  })
}

test "only a child that's forked after the log is opened inherits its slot" with scenarios {
  entries: List<Entry> = [
    forked(41, 40, 1),
    :stay(held_by(41, "bbs", born_at(61000, exited(stay(61, ["/bbs/messages/41.msg"], 1, 2, 3))))),
    :stay(born_at(11000, stay(11, ["/bbs/error.log"], 3, 9, 3))),
    forked(42, 40, 4),
    :stay(held_by(42, "bbs", born_at(15000, exited(read_only(stay(15, ["/bbs/motd"], 4, 6, 0)))))),
    forked(43, 42, 5),
    :stay(held_by(43, "bbs", born_at(63000, exited(stay(63, ["/bbs/messages/43.msg"], 5, 6, 3))))),
    :stay(held_by(44, "door", born_at(64000, exited(stay(64, ["/bbs/messages/44.msg"], 7, 8, 3))))),
    :stopped(stamp(9)),
  ]

  expected = """
    SUSPECT: a data file is in descriptor 3 of "bbs" (pid 43)
      old: in no sample
      new: file "/bbs/messages/43.msg", first in sample 5 at 1970-01-01T00:00:05.000Z
    0 dangerous changes, 1 suspect, 0 rotations, 0 ordinary reuses

    """
  with_entries(entries, () => {
    expect run_command("report seen --data /bbs/messages --log /bbs/error.log")
      == CommandResult { exit_code: 1, stdout: expected }
  })
}

test "an affected file that's at none of its paths is tried at each" with scenarios {
  stays = [
    born_at(11000, replaced(stay(11, ["/bbs/error.log"], 1, 2))),
    born_at(12000, stay(12, ["/bbs/messages/1.tmp", "/bbs/messages/1.msg"], 3, 9)),
  ]

  expected = """
    DANGEROUS: a data file took descriptor 2 of "bbs" (pid 40)
      old: file "/bbs/error.log", last in sample 2 at 1970-01-01T00:00:02.000Z
      new: file "/bbs/messages/1.tmp", later "/bbs/messages/1.msg", first in sample 3 at 1970-01-01T00:00:03.000Z
    Not seen: the affected file can't be found at "/bbs/messages/1.tmp" or "/bbs/messages/1.msg"; trying what's there now
    In "/bbs/messages/1.tmp"
      couldn't be searched: no such file or folder
    In "/bbs/messages/1.msg"
      couldn't be searched: no such file or folder
    1 dangerous change, 0 suspects, 0 rotations, 0 ordinary reuses

    """
  with_entries(finished(stays), () => {
    write_file("texts", "disk full\n")
    expect run_command("report seen texts --data /bbs/messages")
      == CommandResult { exit_code: 1, stdout: expected }
  })
}

test "a process that couldn't be read is listed before a file of unknown role" with scenarios {
  child = ProcessId { ..board, pid: 41 }
  unlisted = Entry.blind_spot(BlindSpot { process: child, program: "bbs", stamp: stamp(4) })
  merged = stay(11, ["/bbs/error.log", "/bbs/messages/1.msg"], 1, 9)
  expected = """
    Not seen: the descriptors of "bbs" (pid 41) couldn't be read, first in sample 4 at 1970-01-01T00:00:04.000Z
    Not seen: whether the log in descriptor 2 of "bbs" (pid 40) was moved, or a data file got its inode: file "/bbs/error.log", later "/bbs/messages/1.msg", from sample 1 at 1970-01-01T00:00:01.000Z
    {no_findings}
    """
  with_entries([blind_spot(5), unlisted] + finished([merged]), () => {
    expect run_command("report seen --data /bbs/messages --log /bbs/error.log")
      == CommandResult { exit_code: 3, stdout: expected }
  })
}

test "a history whose stays overlap is refused" with scenarios {
  stays = [
    born_at(11000, replaced(stay(11, ["/bbs/error.log"], 1, 4))),
    born_at(12000, stay(12, ["/bbs/messages/1.msg"], 3, 9)),
  ]

  with_entries(finished(stays), () => {
    ran = run_command("report seen --data /bbs/messages")
    expect ran.exit_code == 2 and ran.stdout == "" and ran.stderr.contains("line 3")
  })
}

test "a watch never writes its history over a message" with scenarios {
  with_entries([], () => {
    write_file("messages/1.msg", "Welcome!\n")
    ran = run_command("watch messages/1.msg --name no-such-board --samples 1")
    expect ran.exit_code == 2 and ran.stdout == "" and ran.stderr.contains("messages/1.msg")
    expect read_file("messages/1.msg") == "Welcome!\n"
  })
}
