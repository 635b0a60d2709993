// These tests run the real main on a simulated machine.
import server/scenarios { CommandResult, run_command }

test "a trace's syntax is checked" with scenarios {
  files: List<(Str, [u8])> = [("good", "1 submit a\n"), ("bad", "submit a\n")]
  scenarios.run(main, autostart: false, files: files, () => {
    expect run_command("good") == CommandResult {}
    expect run_command("bad").exit_code == 3
  })
}
