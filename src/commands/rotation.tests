// What counts as a log's rotation.
import server/scenarios { CommandResult, run_command }
import /src/examples { born_at, closed, finished, read_only, replaced, stay }
import /src/main { expect_report, with_entries }
import /src/stays { Stay }

// The board opens a fresh log, which gets descriptor 4, and then closes the old one on 3.
fn rotated_into_four() -> List<Stay> {
  [
    born_at(11000, closed(stay(11, ["/bbs/error.log"], 1, 2, 3))),
    born_at(12000, stay(12, ["/bbs/error.log"], 3, 9, 4)),
  ]
}

test "a fresh log in another slot is a rotation, and opening it again isn't" with scenarios {
  expected = """
    descriptor 3 of "bbs" (pid 40)
      1970-01-01T00:00:01.000Z  samples 1-2          first seen  file "/bbs/error.log", closed by sample 3
    descriptor 4 of "bbs" (pid 40)
      1970-01-01T00:00:03.000Z  samples 3-9          rotation    file "/bbs/error.log"
    descriptor 5 of "bbs" (pid 40)
      1970-01-01T00:00:06.000Z  samples 6-9          first seen  file "/bbs/error.log"

    """
  again = born_at(12000, stay(12, ["/bbs/error.log"], 6, 9, 5))
  with_entries(finished(rotated_into_four() + [again]), () => {
    expect run_command("history seen --log /bbs/error.log") == CommandResult { stdout: expected }
  })
}

test "the slot that a rotated log left is still a message slot" with scenarios {
  expected = """
    DANGEROUS: a data file took descriptor 3 of "bbs" (pid 40)
      old: file "/bbs/error.log", last in sample 2 at 1970-01-01T00:00:02.000Z
      new: file "/bbs/messages/1.msg", first in sample 5 at 1970-01-01T00:00:05.000Z
    1 dangerous change, 0 suspects, 1 rotation, 0 ordinary reuses

    """
  message = born_at(13000, stay(13, ["/bbs/messages/1.msg"], 5, 9, 3))
  expect_report(rotated_into_four() + [message], 1, expected)
}

test "a fresh log that's prepared under another name is one rotation" with scenarios {
  stays = [
    born_at(1, closed(stay(11, ["/bbs/error.log"], 1, 4, 3))),
    born_at(2, closed(stay(12, ["/tmp/fresh"], 3, 3, 4))),
    born_at(2, stay(12, ["/bbs/error.log"], 5, 9, 5)),
  ]

  with_entries(finished(stays), () => {
    expect run_command("report seen --data /bbs --log /bbs/error.log").stdout
      == "0 dangerous changes, 0 suspects, 1 rotation, 0 ordinary reuses\n"
  })
}

test "a file with no time of birth isn't fresh if its inode was written before" with scenarios {
  (earlier_inode, rotations) = each((12, "0 rotations"), (13, "1 rotation"))
  stays = [
    closed(stay(11, ["/bbs/error.log"], 1, 4, 3)),
    closed(stay(earlier_inode, ["/bbs/messages/1.msg"], 3, 3, 4)),
    stay(12, ["/bbs/error.log"], 5, 9, 5),
  ]

  expect_report(stays, 0, "0 dangerous changes, 0 suspects, {rotations}, 0 ordinary reuses\n")
}

test "two logs that are later archived under one name aren't a rotation" with scenarios {
  stays = [
    born_at(1, replaced(stay(11, ["/logs/errors"], 1, 2))),
    born_at(2, closed(stay(12, ["/logs/calls"], 3, 4))),
    born_at(1, read_only(closed(stay(11, ["/tmp/archive"], 6, 6, 3)))),
    born_at(2, read_only(stay(12, ["/tmp/archive"], 8, 9, 4))),
  ]

  with_entries(finished(stays), () => {
    expect run_command("report seen --data /bbs --log /logs").stdout
      == "0 dangerous changes, 0 suspects, 0 rotations, 1 ordinary reuse\n"
  })
}
