// What the tests in commands/ share. They run the real main on a simulated machine, with a history
// that's already recorded.
import server/scenarios { CommandResult, run_command, write_file }
import ./examples { closed, finished, replaced, stamp, stay }
import ./history { Entry }
import ./stays { Stay }

pub const no_findings = "0 dangerous changes, 0 suspects, 0 rotations, 0 ordinary reuses\n"

// The history is in `seen`, and /bbs/1.msg is a damaged message.
pub fn with_entries(entries: [Entry], scene: fn()) {
  scenarios.run(main, autostart: false, files: [("/bbs/1.msg", "Hi!\nmodem: no carrier\n")], () => {
    write_file("seen", history.encode([:started(stamp(1))]) + history.encode(entries))
    scene()
  })
}

// The same, with these files, and two known texts in `texts`.
pub fn with_files(entries: [Entry], files: [(Str, Str)], scene: fn()) {
  with_entries(entries, () => {
    write_file("texts", "modem: no carrier\ndisk full\n")
    for (path, contents) in files { write_file(path, contents) }
    scene()
  })
}

pub fn expect_report(stays: [Stay], exit_code: u8, stdout: Str) {
  with_entries(finished(stays), () => {
    expect run_command("report seen --data /bbs/messages --log /bbs/error.log")
      == CommandResult { exit_code, stdout }
  })
}

// The log is rotated and then closed, and a message file takes its slot.
pub fn mishap() -> List<Entry> {
  finished([
    replaced(stay(901, ["/log", "/log.1"], 1, 2)),
    closed(stay(902, ["/log"], 3, 4)),
    stay(903, ["/bbs/1.msg"], 7, 9),
  ])
}

// A board with its log on descriptor 3, and this stay on descriptor 2.
pub fn board_with(second: Stay) -> List<Entry> {
  finished([stay(910, ["/bbs/out"], 1, 9, 1), second, stay(911, ["/bbs/error.log"], 1, 9, 3)])
}

pub fn healthy_board() -> List<Entry> { board_with(stay(912, ["/bbs/err"], 1, 9)) }
