// Ingestions that are killed, lose power or meet a failing disk, and those that resume them.
import server/scenarios {
  CommandResult, check_all_or_nothing, power_loss, remove_file, run_command, set_disk_fault,
  start_command, write_file,
}
import ./fixtures/messages { in_all }
import ./fixtures/store_files { count_file, leave_log_unsynced, log_files }
import ./fixtures/tool { reads, run_without_repair_notes, with_tool }
import ./fixtures/traces { append, early_line, failed_in_append, failed_write, lost_write }

test "whatever fails, a chunk is ingested whole or not at all" with scenarios {
  with_tool(() => {
    expect run_command("ingest db first").exit_code == 0
    check_all_or_nothing("ingest db second", reads: reads, ignored_files: log_files + [count_file])
  })
}

test "whatever fails, running the command again loses nothing and repeats nothing" with scenarios {
  with_tool(() => {
    expect run_command("ingest db first second").exit_code == 0

    // This store doesn't exist yet, so its creation can fail too.
    interrupted = simulate(() => run_command("ingest new first second"))
    if interrupted.exit_code != 0 { expect run_command("ingest new first second").exit_code == 0 }
    power_loss()

    for command in ["history", "findings", "status"] {
      expect run_command("{command} new") == run_command("{command} db")
    }
  })
}

test "whatever fails, a mark that was saved by one run counts in the next" with scenarios {
  with_tool(() => {
    write_file("mark", "1 submit reserve optional\n")
    write_file("all", append)
    _ = simulate(() => run_command("ingest db mark all"))
    power_loss()

    expect run_command("ingest db all").exit_code == 0
    expect run_command("findings db") == CommandResult { exit_code: 1, stdout: lost_write }
    expect run_command("history db --failed") == CommandResult { stdout: failed_in_append }
  })
}

test "a finding that was printed survives any failure" with scenarios {
  with_tool(() => {
    printed = simulate(() => run_command("ingest db first second")).stdout
    power_loss()
    expect run_command("findings db").stdout.starts_with(printed)
  })
}

test "an ingestion that resumes says that there's a finding, though it was never printed"
    with scenarios {
  with_tool(() => {
    process = start_command("ingest db -")
    process.close_output()
    process.type_text(failed_write)
    expect process.wait_for_exit(1s) == 141

    expect run_without_repair_notes("ingest db -", input: failed_write)
      == CommandResult { stderr: "-: 0 new events, 4 already ingested\n" + in_all(1) }
  })
}

test "whatever fails, the next ingestion's total is the number of lines that findings prints"
    with scenarios {
  (input, exit_code) = each(("", 0), ("malformed\n", 3), ("7 comp", 4))
  with_tool(() => {
    _ = simulate(() => run_command("ingest db first second"))
    resumed = run_command("ingest db first -", input: input)
    expect resumed.exit_code == exit_code
    expect resumed.stderr.ends_with(in_all(run_command("findings db").stdout.count("\n")))
  })
}

test "a chunk that can't be saved isn't reported as ingested" with scenarios {
  with_tool(() => {
    set_disk_fault(each(:full, :error))
    failed = run_command("ingest db first")
    expect failed.exit_code == 2 and failed.stdout == ""

    set_disk_fault(:ok)
    expect run_command("ingest db first").stdout == early_line
  })
}

test "after a kill, nothing is called ingested until the log is safe again" with scenarios {
  with_tool(() => {
    expect run_command("ingest db first").exit_code == 0

    leave_log_unsynced()
    remove_file(count_file)

    set_disk_fault(:full)
    refused = run_command("ingest db first")
    expect refused.exit_code == 2 and refused.stdout == ""
    expect refused.stderr.ends_with("the log can't be made safe again after a crash\n")

    set_disk_fault(:ok)
    expect run_command("ingest db first").stderr
      .ends_with("0 new events, 3 already ingested\n" + in_all(1))
  })
}

test "whatever fails, a store isn't taken for one that has lost events" with scenarios {
  with_tool(() => {
    _ = simulate(() => run_command("ingest db first second"))
    if each(false, true) { power_loss() }
    expect run_command("status db").exit_code == 0
  })
}
