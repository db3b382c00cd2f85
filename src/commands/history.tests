// What `history` prints.
import server/scenarios { CommandResult, run_command }
import /src/examples { born_at, closed, exited, finished, read_only, replaced, stay }
import /src/main { mishap, with_entries }
import /src/samples { ProcessId }
import /src/stays { Stay }

test "history shows each stay and its verdict" with scenarios {
  expected = """
    descriptor 2 of "bbs" (pid 40)
      1970-01-01T00:00:01.000Z  samples 1-2          first seen  file "/log", later "/log.1"
      1970-01-01T00:00:03.000Z  samples 3-4          rotation    file "/log", closed by sample 5
      1970-01-01T00:00:07.000Z  samples 7-9          DANGEROUS   file "/bbs/1.msg"

    """
  spelling = each("/bbs", "/bbs/", "../bbs/1.msg")
  with_entries(mishap(), () => {
    expect run_command("history seen --data {spelling}") == CommandResult { stdout: expected }
  })
}

test "history takes the oldest process first, and says how each stay ended" with scenarios {
  var pipe = read_only(stay(5, [], 1, 9, 0))
  pipe.occupant.kind = :pipe
  var doors = born_at(13000, exited(read_only(stay(13, ["/bbs/messages/1.msg"], 5, 6, 1))))
  doors.slot.process = ProcessId { pid: 7, started: 200 }
  stays = [
    born_at(11000, replaced(stay(11, ["/bbs/error.log", "/bbs/error.log.1"], 1, 2))),
    pipe,
    born_at(12000, closed(stay(12, ["/bbs/error.log"], 3, 4))),
    Stay { ..doors, program: "door" },
    born_at(13000, replaced(stay(13, ["/bbs/messages/1.msg"], 7, 7))),
    born_at(14000, stay(14, ["/bbs/motd"], 8, 9)),
  ]

  expected = """
    descriptor 0 of "bbs" (pid 40)
      1970-01-01T00:00:01.000Z  samples 1-9          first seen  unnamed pipe #5 (read-only)
    descriptor 2 of "bbs" (pid 40)
      1970-01-01T00:00:01.000Z  samples 1-2          first seen  file "/bbs/error.log", later "/bbs/error.log.1"
      1970-01-01T00:00:03.000Z  samples 3-4          rotation    file "/bbs/error.log", closed by sample 5
      1970-01-01T00:00:07.000Z  samples 7-7          DANGEROUS   file "/bbs/messages/1.msg"
      1970-01-01T00:00:08.000Z  samples 8-9          reuse       file "/bbs/motd"
    descriptor 1 of "door" (pid 7)
      1970-01-01T00:00:05.000Z  samples 5-6          SUSPECT     file "/bbs/messages/1.msg" (read-only), exited by sample 7

    """
  with_entries(finished(stays), () => {
    expect run_command("history seen --data /bbs/messages") == CommandResult { stdout: expected }
  })
}

test "a file's name can't forge a line or drive the terminal" with scenarios {
  with_entries(finished([stay(901, ["/a\n\u{1b}[2J"])]), () => {
    expect run_command("history seen").stdout.contains(`file "/a\n\x1b[2J"`)
  })
}
