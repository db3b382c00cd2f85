// What a report says that it couldn't see.
import server/scenarios { CommandResult, run_command, write_file }
import /src/examples { blind_spot, board, born_at, finished, read_only, replaced, stamp, stay }
import /src/history { BlindSpot, Entry, Fork }
import /src/main { expect_report, no_findings, with_entries }
import /src/samples { ProcessId }

const no_log = "Not seen: no sample has a --log open for writing; name its descriptor with --slot\n"

test "a board that wasn't fully seen isn't called clean" with scenarios {
  quiet = finished([stay(901, ["/log"]), stay(901, ["/log"], descriptor: 5)])
  (entries, gap) = each(
    (finished([]), "no sample has any"),
    (copy quiet[..1], "the watch is still running, or was cut short"),
    ([blind_spot(none)] + quiet, `the descriptors of "bbs" (pid 40) couldn't be read`),
    ([blind_spot(2)] + quiet, `descriptor 2 of "bbs" (pid 40) couldn't be read, first in sample 2`),
    (finished([stay(901, [])]), `descriptor 2 of "bbs" (pid 40) held a file with no path`),
  )

  with_entries(entries, () => {
    ran = run_command("report seen --data /bbs")
    expect ran.exit_code == 3 and ran.stdout.starts_with("Not seen: {gap}")
  })
}

test "a descriptor that couldn't be read matters only if it's used for messages" with scenarios {
  with_entries([blind_spot(5)] + finished([stay(901, ["/log"], descriptor: 5)]), () => {
    expect run_command("report seen --data /bbs").exit_code == 0
    expect run_command("report seen --data /bbs --log /log").exit_code == 3
  })
}

test "an inherited slot that wasn't fully seen isn't called clean" with scenarios {
  parent = ProcessId { pid: 39, started: 5 }
  var log = stay(901, ["/log"], descriptor: 5)
  log.slot.process = parent

  // Without the fork, it's a history from before those were recorded.
  fork = Entry.fork(Fork { child: board, parent, noticed: stamp(2) })
  (forks, exit_code) = each((List.filled(1, fork), 3), (List<Entry>(), 0))
  unseen = each(blind_spot(5), :stay(stay(902, [], 2, 2, 5)))
  with_entries(forks + [unseen] + finished([log]), () => {
    expect run_command("report seen --data /bbs --log /log").exit_code == exit_code
  })
}

test "a data file that may have taken a log's slot and inode isn't called clean" with scenarios {
  // The log was removed and closed, and a new message got both its inode and its descriptor.
  merged = stay(11, ["/bbs/error.log", "/bbs/messages/1.msg"], 1, 9)
  gap = """
    Not seen: whether the log in descriptor 2 of "bbs" (pid 40) was moved, or a data file got its inode: file "/bbs/error.log", later "/bbs/messages/1.msg", from sample 1 at 1970-01-01T00:00:01.000Z

    """
  expect_report([merged], 3, gap + no_findings)

  // A time of birth shows that it's the log itself.
  expect_report([born_at(11000, merged)], 0, no_findings)
}

test "a process that couldn't be read is listed before a file of unknown role" with scenarios {
  child = ProcessId { ..board, pid: 41 }
  unlisted = Entry.blind_spot(BlindSpot { process: child, program: "bbs", stamp: stamp(4) })
  merged = stay(11, ["/bbs/error.log", "/bbs/messages/1.msg"], 1, 9)
  expected = """
    Not seen: the descriptors of "bbs" (pid 41) couldn't be read, first in sample 4 at 1970-01-01T00:00:04.000Z
    Not seen: whether the log in descriptor 2 of "bbs" (pid 40) was moved, or a data file got its inode: file "/bbs/error.log", later "/bbs/messages/1.msg", from sample 1 at 1970-01-01T00:00:01.000Z
    {no_findings}
    """
  with_entries([blind_spot(5), unlisted] + finished([merged]), () => {
    expect run_command("report seen --data /bbs/messages --log /bbs/error.log")
      == CommandResult { exit_code: 3, stdout: expected }
  })
}

test "a data folder that can't be listed isn't called clean" with scenarios {
  expected = """
    Not seen: "/bbs/private" couldn't be examined: access is denied
    {no_findings}
    """
  with_entries(finished([stay(901, ["/log"])]), () => {
    write_file("/bbs/private/2.msg", "")
    scenarios.main_host().edit_disk(disk => disk.denied = ["/bbs/private"])
    expect run_command("report seen --data /bbs")
      == CommandResult { exit_code: 3, stdout: expected }
  })
}

test "a log that was renamed before the watch doesn't let damage pass as clean" with scenarios {
  stays = [
    born_at(11000, replaced(stay(11, ["/bbs/error.log.1"], 1, 2, 3))),
    born_at(12000, stay(12, ["/bbs/messages/1.msg"], 3, 9, 3)),
  ]

  named = """
    DANGEROUS: a data file took descriptor 3 of "bbs" (pid 40)
      old: file "/bbs/error.log.1", last in sample 2 at 1970-01-01T00:00:02.000Z
      new: file "/bbs/messages/1.msg", first in sample 3 at 1970-01-01T00:00:03.000Z
    1 dangerous change, 0 suspects, 0 rotations, 0 ordinary reuses

    """
  with_entries(finished(stays), () => {
    write_file("error.log", "")
    command = "report seen --data /bbs/messages --log error.log"
    expect run_command(command) == CommandResult {
      exit_code: 3,
      stdout: no_log + "0 dangerous changes, 0 suspects, 0 rotations, 1 ordinary reuse\n",
    }

    expect run_command("{command} --slot 3") == CommandResult { exit_code: 1, stdout: named }
  })
}

test "a log that's only read leaves its slot unknown, and that's said first" with scenarios {
  stays = [
    born_at(11000, read_only(stay(11, ["/bbs/error.log"], 1, 9, 3))),
    born_at(12000, stay(12, ["/bbs/messages/1.msg"], 1, 9, 2)),
    born_at(13000, stay(13, [], 1, 9, 1)),
  ]

  expected = """
    SUSPECT: a data file is in descriptor 2 of "bbs" (pid 40)
      old: in no sample
      new: file "/bbs/messages/1.msg", first in sample 1 at 1970-01-01T00:00:01.000Z
    {no_log}Not seen: descriptor 1 of "bbs" (pid 40) held a file with no path, from sample 1 at 1970-01-01T00:00:01.000Z
    0 dangerous changes, 1 suspect, 0 rotations, 0 ordinary reuses

    """
  expect_report(stays, 1, expected)
}

test "an unwritten log is mentioned only if it's declared, and no slot is named" with scenarios {
  (options, is_mentioned) =
    each(("", false), (" --log /log", true), (" --log /log --slot 2", false))
  with_entries(finished([read_only(stay(901, ["/log"], descriptor: 3))]), () => {
    ran = run_command("report seen --data /bbs{options}")
    expect ran.stdout.starts_with(no_log) == is_mentioned
    expect ran.exit_code == if is_mentioned { 3 } else { 0 }
  })
}

test "one declared log that's open for writing is enough" with scenarios {
  stays = [
    born_at(11000, stay(11, ["/bbs/error.log"], 1, 9, 3)),
    born_at(12000, stay(12, ["/bbs/messages/1.msg"], 3, 9, 4)),
  ]

  with_entries(finished(stays), () => {
    write_file("other.log", "")
    expect run_command("report seen --data /bbs/messages --log /bbs/error.log --log other.log")
      == CommandResult { stdout: no_findings }
  })
}

test "each name that matched nothing is listed once, before all else" with scenarios {
  expected = """
    Not seen: no process was named "no-such-tosser"
    Not seen: no process was named "no-such-board-at-all"
    {no_log}Not seen: no sample has any of the board's descriptors
    {no_findings}
    """
  names = "--name no-such-tosser --name no-such-board-at-all --name no-such-tosser"
  with_entries([], () => {
    for path in ["/proc/uptime", "error.log"] { write_file(path, "") }
    expect run_command("watch named {names} --samples 2") == CommandResult {}
    expect run_command("report named --data /bbs --log error.log")
      == CommandResult { exit_code: 3, stdout: expected }
  })
}
