// `watch` as a command. src/watch.tests and the scripts in test/ have the sampling.
import server/scenarios { read_file, run_command, write_file }
import /src/main { with_entries }

test "a watch never writes its history over a message" with scenarios {
  with_entries([], () => {
    write_file("messages/1.msg", "Welcome!\n")
    ran = run_command("watch messages/1.msg --name no-such-board --samples 1")
    expect ran.exit_code == 2 and ran.stdout == "" and ran.stderr.contains("messages/1.msg")
    expect read_file("messages/1.msg") == "Welcome!\n"
  })
}
