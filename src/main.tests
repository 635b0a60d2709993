// The command line, and the files that it names. The commands' other tests are in end_to_end/, with
// a file for each subject. They all run the real main on a simulated machine.
import server/scenarios { CommandResult, main_host, run_command, write_file }
import ./end_to_end/fixtures/messages { failure }
import ./end_to_end/fixtures/tool { with_tool }
import ./end_to_end/fixtures/traces { first_part }

test "a wrong command line or a missing file exits with 2" with scenarios {
  with_tool(() => {
    expect run_command("ingest db third") == failure(2, "third: no such file or folder")
    expect run_command("ingest db").exit_code == 2
    expect run_command("ingest first second").exit_code == 2
    not_a_store = run_command("status first")
    expect not_a_store.exit_code == 2 and not_a_store.stderr.starts_with("ring-audit: first: ")
  })
}

test "a mistyped trace name leaves no store that could pass for a clean one" with scenarios {
  with_tool(() => {
    expect run_command("ingest new typo") == failure(2, "typo: no such file or folder")
    expect run_command("findings new") == failure(2, "new: there's no store here")
  })
}

test "a store is made exactly when the first trace can be read, even if it has no events"
    with scenarios {
  readable: List<Text> = ["first", "empty", "-", "notes/malformed"]
  unreadable: List<Text> = ["typo", "notes/typo", "first/typo", "notes", "notes/", ".", "denied"]
  trace = each(readable + unreadable)
  rest = each("", "first", "typo", "--finished")
  with_tool(() => {
    write_file("empty", "")
    write_file("notes/malformed", "not a trace\n")
    write_file("denied", first_part)
    main_host().edit_disk(disk => disk.denied.push("denied"))

    result = run_command("ingest new {trace} {rest}")
    expect main_host().edit_disk(disk => disk.is_folder("new")) == readable.has(trace)
    expect (run_command("status new").exit_code == 0) == readable.has(trace)
    if unreadable.has(trace) {
      expect result.exit_code == 2 and result.stderr.starts_with("ring-audit: {trace}: ")
    }
  })
}

test "an empty trace makes a store that has no findings" with scenarios {
  with_tool(() => {
    write_file("empty", "")
    result = run_command("ingest new empty")
    expect result.exit_code == 0 and result.stdout == ""
    expect run_command("findings new") == CommandResult {}
  })
}

test "an error shows a name's control characters escaped" with scenarios {
  with_tool(() => {
    write_file("a\u{1b}b", "malformed\n")
    expect run_command("ingest db a\u{1b}b")
      == failure(3, `a\x1bb:1: expected an event number, from 1 up`)
  })
}
