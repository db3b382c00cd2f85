// Which files and slots make a finding in a report.
import server/scenarios { CommandResult, run_command, write_file }
import /src/examples {
  born_at, closed, exited, finished, forked, held_by, read_only, replaced, stamp, stay,
}
import /src/history { Entry }
import /src/main { expect_report, mishap, no_findings, with_entries }
import /src/stays { Stay }

// A draft is written on descriptor 2 and closed. A message with its inode is then read on 3.
fn draft_and_message(draft_born: Int?, message_born: Int?) -> List<Stay> {
  [
    born_at(11000, replaced(stay(11, ["/bbs/error.log"], 1, 2))),
    born_at(draft_born, closed(stay(12, ["/bbs/draft"], 3, 4))),
    born_at(message_born, read_only(stay(12, ["/bbs/messages/3.msg"], 7, 9, 3))),
  ]
}

test "a finding gives the old occupant's last sample and the new one's first" with scenarios {
  expected = """
    DANGEROUS: a data file took descriptor 2 of "bbs" (pid 40)
      old: file "/log", last in sample 4 at 1970-01-01T00:00:04.000Z
      new: file "/bbs/1.msg", first in sample 7 at 1970-01-01T00:00:07.000Z
    1 dangerous change, 0 suspects, 1 rotation, 0 ordinary reuses

    """
  with_entries(mishap(), () => {
    expect run_command("report seen --data /bbs")
      == CommandResult { exit_code: 1, stdout: expected }
    expect run_command("report seen --data /bbs --slot 3").stdout == expected
    expect run_command("report seen").exit_code == 2
  })
}

test "a data file that was there from the start is a suspect" with scenarios {
  expected = """
    SUSPECT: a data file is in descriptor 1 of "bbs" (pid 40)
      old: in no sample
      new: file "/bbs/1.msg", first in sample 1 at 1970-01-01T00:00:01.000Z
    0 dangerous changes, 1 suspect, 0 rotations, 0 ordinary reuses

    """
  with_entries(finished([stay(903, ["/bbs/1.msg"], descriptor: 1)]), () => {
    expect run_command("report seen --data /bbs")
      == CommandResult { exit_code: 1, stdout: expected }
  })
}

test "another slot's reuse is ordinary, unless it's declared to carry messages" with scenarios {
  stays = [replaced(stay(901, ["/motd"], 1, 1, 3)), stay(903, ["/bbs/1.msg"], 2, 9, 3)]
  with_entries(finished(stays), () => {
    expect run_command("report seen --data /bbs") == CommandResult {
      stdout: "0 dangerous changes, 0 suspects, 0 rotations, 1 ordinary reuse\n",
    }

    expect run_command("report seen --data /bbs --slot 3").exit_code == 1
  })
}

test "only a child that's forked after the log is opened inherits its slot" with scenarios {
  entries: List<Entry> = [
    forked(41, 40, 1),
    :stay(held_by(41, "bbs", born_at(61000, exited(stay(61, ["/bbs/messages/41.msg"], 1, 2, 3))))),
    :stay(born_at(11000, stay(11, ["/bbs/error.log"], 3, 9, 3))),
    forked(42, 40, 4),
    :stay(held_by(42, "bbs", born_at(15000, exited(read_only(stay(15, ["/bbs/motd"], 4, 6, 0)))))),
    forked(43, 42, 5),
    :stay(held_by(43, "bbs", born_at(63000, exited(stay(63, ["/bbs/messages/43.msg"], 5, 6, 3))))),
    :stay(held_by(44, "door", born_at(64000, exited(stay(64, ["/bbs/messages/44.msg"], 7, 8, 3))))),
    :stopped(stamp(9)),
  ]

  expected = """
    SUSPECT: a data file is in descriptor 3 of "bbs" (pid 43)
      old: in no sample
      new: file "/bbs/messages/43.msg", first in sample 5 at 1970-01-01T00:00:05.000Z
    0 dangerous changes, 1 suspect, 0 rotations, 0 ordinary reuses

    """
  with_entries(entries, () => {
    expect run_command("report seen --data /bbs/messages --log /bbs/error.log")
      == CommandResult { exit_code: 1, stdout: expected }
  })
}

test "a draft that becomes a message after it's closed is data" with scenarios {
  expected = """
    DANGEROUS: a data file took descriptor 2 of "bbs" (pid 40)
      old: file "/bbs/error.log", last in sample 2 at 1970-01-01T00:00:02.000Z
      new: file "/bbs/draft", later "/bbs/messages/3.msg", first in sample 3 at 1970-01-01T00:00:03.000Z
    1 dangerous change, 0 suspects, 0 rotations, 0 ordinary reuses

    """
  expect_report(draft_and_message(12000, 12000), 1, expected)
}

test "an inode alone doesn't make a draft and a message the same file" with scenarios {
  stays = each(draft_and_message(12000, 99000), draft_and_message(none, none))
  expect_report(stays, 0, "0 dangerous changes, 0 suspects, 0 rotations, 1 ordinary reuse\n")
}

test "a file among the data that only has a draft's name isn't that draft" with scenarios {
  stays = [
    born_at(11000, replaced(stay(11, ["/bbs/error.log"], 1, 2))),
    born_at(12000, closed(stay(12, ["/bbs/draft"], 3, 4))),
  ]

  with_entries(finished(stays), () => {
    write_file("texts", "modem: no carrier\n")
    for path in ["messages/draft", "messages/sub/3.msg"] { write_file(path, "Hello\n") }
    expect run_command("report seen texts --data messages --log /bbs/error.log") == CommandResult {
      stdout: "0 dangerous changes, 0 suspects, 0 rotations, 1 ordinary reuse\n",
    }
  })
}

test "a log that's inherited after it was moved among the data is still a log" with scenarios {
  var parents = stay(901, ["/bbs/error.log", "/bbs/error.log.1"], 1, 9)
  parents.occupant.file.born = 100

  // If it was born at another time, it's a data file that only has the log's inode.
  (born, exit_code) = each((100, 0), (200, 1))
  var childs = stay(901, ["/bbs/error.log.1"], 5, 9)
  childs.slot.process.pid = 41
  childs.occupant.file.born = born

  with_entries(finished([parents, childs]), () => {
    expect run_command("report seen --data /bbs --log /bbs/error.log").exit_code == exit_code
  })
}

test "a log that's moved among the data after it's closed is still a log" with scenarios {
  stays = [
    born_at(11000, closed(stay(11, ["/bbs/error.log"], 1, 2))),
    born_at(11000, read_only(stay(11, ["/bbs/messages/old.log"], 7, 9, 3))),
  ]

  expect_report(stays, 0, no_findings)
}
