// Several commands at once on one store.
import sim
import tasks
import server/scenarios { CommandResult, check_concurrent, run_command }
import /src/model
import ./fixtures/store_files { leave_log_unsynced }
import ./fixtures/tool { reads, with_tool }
import ./fixtures/traces { second_part }

test "two commands at once act as if one ran after the other" with scenarios {
  (one, other) = each(
    ("ingest db first", "ingest db first"),
    ("ingest db first", "ingest db second"),
    ("ingest db first", "findings db"),
    ("history db", "ingest db first"),
  )

  // Only an ingestion may give way to another.
  are_ingestions = one.starts_with("ingest") and other.starts_with("ingest")
  busy: List<Text> = if are_ingestions { ["another process"] } else { [] }
  with_tool(() => check_concurrent(one, other, reads: reads, busy: busy))
}

test "a query can run beside the ingestion that resumes after a kill" with scenarios {
  with_tool(() => {
    expect run_command("ingest db first").exit_code == 0
    leave_log_unsynced()
    check_concurrent("findings db", "ingest db second", reads: reads)
  })
}

// These are more file operations than an ingestion or a query makes, as the test below checks.
const ingest_operations = 70
const query_operations = 20

test "wherever an ingestion was killed, a query beside the next one gets a true answer"
    with scenarios {
  query = each(reads)
  killed_at = each(1..=ingest_operations)
  paused_at = each(1..=query_operations)
  with_tool(() => {
    expect run_command("ingest db first").exit_code == 0
    (_, killed) = sim.pause_at_file_operation(
      killed_at,
      1m,
      () => run_command("ingest db second"),
      process => sim.kill(process),
    )

    before = run_command(query)
    (answer, resumed) = sim.pause_at_file_operation(
      paused_at,
      1m,
      () => run_command(query),
      _ => run_command("ingest db -", input: second_part + "7 submit send-c buffers=page-1\n"),
    )

    expect before.stderr == ""
    expect answer == before or answer == run_command(query)
    if resumed is some(result) { expect result.exit_code == 0 }
    if killed_at == ingest_operations { expect killed is none }
    if paused_at == query_operations { expect resumed is none }
  })
}

test "queries among several ingestions see the trace up to the end of some chunk" with scenarios {
  steps = model.random_steps(1, 40)
  ends = [10, 20, 30, 40]
  with_tool(() => {
    expect run_command("ingest db -", input: model.lines(steps, 0, 10)).exit_code == 0
    leave_log_unsynced()

    (_, history, status) = simulate(
      only: [],
      () => tasks.all(
        () => for end in ends {
          expect run_command("ingest db -", input: model.lines(steps, 0, end)).exit_code == 0
        },
        () => run_command("history db"),
        () => run_command("status db"),
      ),
    )

    expect ends.map(end => CommandResult { stdout: model.history(steps[..end]) }).has(history)
    expect ends.map(end => CommandResult { stdout: model.status(steps[..end]) }).has(status)
  })
}
