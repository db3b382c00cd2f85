// How a report searches the files that its findings are about.
import server/scenarios { CommandResult, run_command, write_file }
import /src/examples { born_at, closed, finished, replaced, stay }
import /src/main { with_entries }

test "each affected file is searched once, even after one that's gone" with scenarios {
  stays = [
    stay(904, ["/bbs/0.msg"], descriptor: 1),
    replaced(stay(903, ["/bbs/1.msg"])),
    stay(905, ["/bbs/1.msg"], 2, 2),
  ]

  ending = """
    Not seen: the affected file can't be found at "/bbs/1.msg"; trying what's there now
    In "/bbs/0.msg"
      couldn't be searched: no such file or folder
    In "/bbs/1.msg"
      byte 11: "no carrier"
    1 dangerous change, 2 suspects, 0 rotations, 0 ordinary reuses

    """
  with_entries(finished(stays), () => {
    write_file("texts", "no carrier\n")
    ran = run_command("report seen texts --data /bbs")
    expect ran.exit_code == 1 and ran.stdout.ends_with(ending)
  })
}

test "an affected file that's at none of its paths is tried at each" with scenarios {
  stays = [
    born_at(11000, replaced(stay(11, ["/bbs/error.log"], 1, 2))),
    born_at(12000, stay(12, ["/bbs/messages/1.tmp", "/bbs/messages/1.msg"], 3, 9)),
  ]

  expected = """
    DANGEROUS: a data file took descriptor 2 of "bbs" (pid 40)
      old: file "/bbs/error.log", last in sample 2 at 1970-01-01T00:00:02.000Z
      new: file "/bbs/messages/1.tmp", later "/bbs/messages/1.msg", first in sample 3 at 1970-01-01T00:00:03.000Z
    Not seen: the affected file can't be found at "/bbs/messages/1.tmp" or "/bbs/messages/1.msg"; trying what's there now
    In "/bbs/messages/1.tmp"
      couldn't be searched: no such file or folder
    In "/bbs/messages/1.msg"
      couldn't be searched: no such file or folder
    1 dangerous change, 0 suspects, 0 rotations, 0 ordinary reuses

    """
  with_entries(finished(stays), () => {
    write_file("texts", "disk full\n")
    expect run_command("report seen texts --data /bbs/messages")
      == CommandResult { exit_code: 1, stdout: expected }
  })
}

test "a file that only shared an affected file's inode isn't searched" with scenarios {
  stays = [closed(stay(903, ["/bbs/1.msg"])), stay(903, ["/log"], 5, 9, 3)]
  ending = """
    In "/bbs/1.msg"
      byte 11: "no carrier"
    0 dangerous changes, 1 suspect, 0 rotations, 0 ordinary reuses

    """
  with_entries(finished(stays), () => {
    for path in ["texts", "/log"] { write_file(path, "no carrier\n") }
    expect run_command("report seen texts --data /bbs").stdout.ends_with(ending)
  })
}
