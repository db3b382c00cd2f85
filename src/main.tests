// These run the real main on a simulated machine, with a history that's already recorded.
import server/scenarios { CommandResult, run_command, write_file }
import ./examples { replaced, stamp, stay }
import ./history { Entry }
import ./stays { Ending, Stay }

fn with_entries(entries: [Entry], scene: fn()) {
  scenarios.run(main, autostart: false, files: [("/bbs/1.msg", "Hi!\nmodem: no carrier\n")], () => {
    write_file("seen", history.encode([:started(stamp(1))]) + history.encode(entries))
    scene()
  })
}

fn finished(stays: [Stay]) -> List<Entry> {
  stays.map(one => Entry.stay(one)) + [Entry.stopped(stamp(9))]
}

// The log is rotated and then closed, and a message file takes its slot.
fn mishap() -> List<Entry> {
  finished([
    replaced(stay(901, ["/log", "/log.1"], 1, 2)),
    Stay { ..stay(902, ["/log"], 3, 4), ending: Ending { cause: :closed, noticed: stamp(5) } },
    stay(903, ["/bbs/1.msg"], 7, 9),
  ])
}

test "history shows each stay and its verdict" with scenarios {
  expected = """
    descriptor 2 of "bbs" (pid 40)
      1970-01-01T00:00:01.000Z  samples 1-2          first seen  file "/log", later "/log.1"
      1970-01-01T00:00:03.000Z  samples 3-4          rotation    file "/log", closed by sample 5
      1970-01-01T00:00:07.000Z  samples 7-9          DANGEROUS   file "/bbs/1.msg"

    """
  spelling = each("/bbs", "/bbs/", "../bbs/1.msg")
  with_entries(mishap(), () => {
    expect run_command("history seen --data {spelling}") == CommandResult { stdout: expected }
  })
}

test "a place that's gone is accepted only if the history has it" with scenarios {
  with_entries(finished([stay(901, ["/here/old/1.msg"])]), () => {
    for spelling in ["old", "old/", "./old/1.msg", "/here/old"] {
      expect run_command("history seen --data {spelling}").stdout.contains("SUSPECT")
    }

    refusal = run_command("history seen --data /bss")
    expect refusal.exit_code == 2 and refusal.stderr.contains("neither on the disk nor in")
  })
}

test "a file's name can't forge a line or drive the terminal" with scenarios {
  with_entries(finished([stay(901, ["/a\n\u{1b}[2J"])]), () => {
    expect run_command("history seen").stdout.contains(`file "/a\n\x1b[2J"`)
  })
}

test "search skips blank and repeated texts, and takes DOS line ends" with scenarios {
  with_entries([], () => {
    write_file("texts", "no carrier\r\n\r\n \nmodem:\nno carrier")
    expect run_command("search texts /bbs/1.msg") == CommandResult {
      exit_code: 1,
      stdout: "In \"/bbs/1.msg\"\n  byte 4: \"modem:\"\n  byte 11: \"no carrier\"\n",
    }

    write_file("texts", "disk full\n")
    expect run_command("search texts /bbs/1.msg")
      == CommandResult { stdout: "In \"/bbs/1.msg\"\n  no known text\n" }

    write_file("texts", "\n")
    expect run_command("search texts /bbs/1.msg")
      == CommandResult { exit_code: 2, stderr: "fdtwo: there's no text to search for\n" }
  })
}
