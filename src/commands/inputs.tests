// The places and the histories that a command refuses.
import server/scenarios { CommandResult, run_command }
import /src/examples { born_at, finished, replaced, stay }
import /src/main { with_entries }

test "a place that's gone is accepted only if the history has it" with scenarios {
  with_entries(finished([stay(901, ["/here/old/1.msg"])]), () => {
    for spelling in ["old", "old/", "./old/1.msg", "/here/old"] {
      expect run_command("history seen --data {spelling}").stdout.contains("SUSPECT")
    }

    refusal = run_command("history seen --data /bss")
    expect refusal.exit_code == 2 and refusal.stderr.contains("neither on the disk nor in")
  })
}

test "a damaged history is refused, and isn't called clean" with scenarios {
  with_entries(finished([stay(901, ["/log"]), stay(903, ["/bbs/1.msg"], 2, 2)]), () => {
    expect run_command("report seen --data /bbs") == CommandResult {
      exit_code: 2,
      stderr: "fdtwo: that isn't a history, or it's damaged at line 3\n",
    }
  })
}

test "a history whose stays overlap is refused" with scenarios {
  stays = [
    born_at(11000, replaced(stay(11, ["/bbs/error.log"], 1, 4))),
    born_at(12000, stay(12, ["/bbs/messages/1.msg"], 3, 9)),
  ]

  with_entries(finished(stays), () => {
    ran = run_command("report seen --data /bbs/messages")
    expect ran.exit_code == 2 and ran.stdout == "" and ran.stderr.contains("line 3")
  })
}
