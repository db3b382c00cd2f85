// What `search` finds and prints.
import server/scenarios { CommandResult, run_command, write_file }
import /src/main { with_entries }

test "search skips blank and repeated texts, and takes DOS line ends" with scenarios {
  with_entries([], () => {
    write_file("texts", "no carrier\r\n\r\n \nmodem:\nno carrier")
    expect run_command("search texts /bbs/1.msg") == CommandResult {
      exit_code: 1,
      stdout: "In \"/bbs/1.msg\"\n  byte 4: \"modem:\"\n  byte 11: \"no carrier\"\n",
    }

    write_file("texts", "disk full\n")
    expect run_command("search texts /bbs/1.msg")
      == CommandResult { stdout: "In \"/bbs/1.msg\"\n  no known text\n" }

    write_file("texts", "\n")
    expect run_command("search texts /bbs/1.msg")
      == CommandResult { exit_code: 2, stderr: "fdtwo: there's no text to search for\n" }
  })
}

test "search gives overlapping matches, and escapes what isn't ASCII" with scenarios {
  expected = """
    In "1.msg"
      byte 3: "no carrier"
      byte 6: "carrier"
      byte 14: "abab"
      byte 16: "abab"
      byte 21: "caf\\xc3\\xa9"
    In "\\xc3\\xa9.msg"
      no known text

    """
  with_entries([], () => {
    write_file("texts", "\u{feff}no carrier\r\n\r\ncarrier\r\nno carrier\r\nabab\r\ncafé\r\n")
    write_file("1.msg", "Hi\nno carrier\nababab café\n")
    write_file("é.msg", "No Carrier\n")
    expect run_command("search texts 1.msg é.msg")
      == CommandResult { exit_code: 1, stdout: expected }
  })
}

test "search stops at the first file that it can't read" with scenarios {
  with_entries([], () => {
    for path in ["texts", "1.msg", "2.msg"] { write_file(path, "disk full\n") }
    ran = run_command("search texts 1.msg gone.msg 2.msg")
    expect ran.exit_code == 2 and ran.stderr.contains("gone.msg")
    expect ran.stdout == "In \"1.msg\"\n  byte 0: \"disk full\"\n"
  })
}
