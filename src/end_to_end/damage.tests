// Stores whose log was changed or cut short, or whose count of events is gone.
import server/scenarios {
  CommandResult, becomes_true, remove_file, run_command, start_command, write_file,
}
import /src/helpers { numbered }
import /src/model
import ./fixtures/messages { failure, in_all, line_left }
import ./fixtures/store_files { count_file, cut_log_at, read_log, trailer_start, write_log }
import ./fixtures/tool { reads, run_without_repair_notes, with_tool }
import ./fixtures/traces { early_line, failed_write, first_part, ignored_line, reuse_line }

fn lost(first: Int, last: Int) -> CommandResult {
  failure(2, "db: this store has lost events {first} to {last}, so ingest the trace again")
}

fn lost_warning(first: Int, last: Int) -> Text {
  "ring-audit: warning: this store has lost events {first} to {last}, "
    + "so what replaces them can't be compared\n"
}

// Leaves db with only the first two events of `failed_write`.
fn lose_two_events() {
  write_file("start", numbered("submit w; submit f after=w"))
  expect run_command("ingest db start -", input: failed_write).exit_code == 0
  cut_log_at("3 complete")
}

// The events that a query refuses db for having lost, if it does.
fn events_that_queries_miss() -> (Int, Int)? {
  stderr = run_command("status db").stderr
  range = try stderr.strip_prefix("ring-audit: db: this store has lost events ")
  [first, "to", last] = range.cut(',').0.words().list() else panic("the message names two events")
  (try first.to_int(), try last.to_int())
}

test "a damaged store is refused" with scenarios {
  with_tool(() => {
    expect run_command("ingest db first second").exit_code == 0
    var log = read_log()
    log[log.find_bytes("send-a") else panic("the log holds the trace's lines")] = 'S'
    write_log(log)

    expect run_command(each("findings db", "ingest db second"))
      == failure(2, "db: this store is damaged, so ingest the trace into a new one")
  })
}

test "a log that has lost its end is refused until the trace is ingested again" with scenarios {
  with_tool(() => {
    expect run_command("ingest db first second").exit_code == 0
    whole = reads.map(command => run_command(command))

    cut_log_at("2 submit")
    for command in reads { expect run_command(command) == lost(1, 6) }

    expect run_command("ingest db second").exit_code == 2
    expect run_command("ingest db first").exit_code == 2
    for command in reads { expect run_command(command) == lost(4, 6) }

    expect run_command("ingest db second").exit_code == 0
    expect reads.map(command => run_command(command)) == whole
  })
}

test "ingest says that a store has lost events, and fails while any are still lost" with scenarios {
  (input, stderr, first_lost) = each(
    ("1 submit w\n2 submit f after=w\n", "-: 0 new events, 2 already ingested\n", 3),
    ("5 submit g\n", "ring-audit: -:1: expected event 3, but found event 5\n", 3),
    ("3 complete x\n4 comp", "-: 1 new event, 0 already ingested\n" + line_left("-"), 4),
  )

  with_tool(() => {
    lose_two_events()
    refusal = lost(first_lost, 4)
    expect run_without_repair_notes("ingest db -", input: input)
      == CommandResult { ..refusal, stderr: lost_warning(3, 4) + stderr + refusal.stderr }
    expect run_command("findings db") == refusal
  })
}

test "what's still lost is named even if a later trace can't be read" with scenarios {
  with_tool(() => {
    lose_two_events()
    expect run_without_repair_notes("ingest db - typo", input: "3 complete w\n") == CommandResult {
      exit_code: 2,
      stderr: lost_warning(3, 4)
        + "-: 1 new event, 0 already ingested\n"
        + "ring-audit: typo: no such file or folder\n"
        + lost(4, 4).stderr,
    }
  })
}

test "ingest warns before it takes other events in place of the lost ones" with scenarios {
  with_tool(() => {
    lose_two_events()
    process = start_command("ingest db -")
    expect becomes_true(1s, () => process.stderr().ends_with(lost_warning(3, 4)))

    process.type_text(numbered("complete w result=0; complete f result=0", 3))
    process.close_input()
    expect process.wait_for_exit(1s) == 0
    expect process.stderr().ends_with(lost_warning(3, 4) + "-: 2 new events, 0 already ingested\n")
    expect run_command("findings db") == CommandResult {}
  })
}

test "a store whose log was emptied has lost all its events" with scenarios {
  with_tool(() => {
    expect run_command("ingest db -", input: failed_write).exit_code == 0
    for name in ["db/trace.0", "db/trace.1"] { write_file(name, "") }

    with_gap = "1 submit w\n2 submit f after=w\n8 submit x\n"
    expect run_without_repair_notes("ingest db -", input: with_gap) == CommandResult {
      exit_code: 2,
      stderr: lost_warning(1, 4)
        + "ring-audit: -:3: expected event 3, but found event 8\n"
        + lost(3, 4).stderr,
    }

    expect run_without_repair_notes("ingest db -", input: failed_write) == CommandResult {
      stdout: ignored_line,
      stderr: lost_warning(3, 4) + "-: 2 new events, 2 already ingested\n" + in_all(1),
    }
  })
}

test "wherever a log is cut, and whatever is ingested next, ingest and the queries agree on the loss" (
  seed: u32,
  cut: u16,
  runs: [(u8, u8, u8); 3],
) with scenarios {
  steps = model.random_steps(seed, 12)
  endings: List<Text> = ["", "13 comp", "malformed\n"]
  with_tool(() => {
    for end in [4, 8, 12] {
      expect run_command("ingest db -", input: model.lines(steps, 0, end)).exit_code == 0
    }

    log = read_log()
    write_log(log[..Int(cut) % (trailer_start(log) + 2)])

    for (skipped, size, ending) in runs {
      from = Int(skipped) % 12
      input = model.lines(steps, from, min(from + Int(size), 12)) + endings[ending % 3]
      before = events_that_queries_miss()
      result = run_without_repair_notes("ingest db -", input: input)
      after = events_that_queries_miss()

      expect result.stderr.count("can't be compared") == if before is none { 0 } else { 1 }
      if before is some((first, last)) {
        expect result.stderr.starts_with(lost_warning(first, last))
      }

      expect (result.exit_code == 2) == (run_command("status db").exit_code == 2)
      if after is some((first, last)) { expect result.stderr.ends_with(lost(first, last).stderr) }
    }
  })
}

test "the loss of a single event is noticed" with scenarios {
  with_tool(() => {
    expect run_command("ingest db first -", input: "4 release last\n").exit_code == 0
    cut_log_at("4 release")
    expect run_command("status db") == lost(4, 4)
  })
}

test "a cut is noticed in the log of an ingestion that was killed" with scenarios {
  with_tool(() => {
    process = start_command("ingest db -")
    process.type_text(first_part)
    expect becomes_true(1s, () => process.stdout() == early_line)
    process.signal(:kill)

    cut_log_at("3 complete")
    expect run_command("status db") == lost(1, 3)
  })
}

test "no cut or changed byte in the log gives a wrong answer" with scenarios {
  with_tool(() => {
    expect run_command("ingest db first second").exit_code == 0
    log = read_log()
    whole = run_command("findings db")
    end = (log.find_last('\n') else panic("the log has lines")) + 1
    trailer = trailer_start(log)
    refusals = [
      failure(2, "db: this store is damaged, so ingest the trace into a new one"),
      lost(1, 6),
      lost(4, 6),
    ]

    for at in 0..end {
      for damaged in [copy log[..at], concat([log[..at], [log[at] ^ 1], log[at + 1..]])] {
        write_log(damaged)
        answer = run_command("findings db")
        expect if at < trailer { refusals.has(answer) } else { answer == whole }
      }
    }
  })
}

test "a store whose count is missing or torn is read as it is, and gets a new one" with scenarios {
  with_tool(() => {
    expect run_command("ingest db first second").exit_code == 0
    match each(none, some(""), some("twelve bytes")) {
      none => remove_file(count_file)
      some(torn) => write_file(count_file, torn)
    }

    expect run_command("findings db").stdout == early_line + reuse_line
    expect run_command("ingest db first").exit_code == 0
    cut_log_at("5 submit")
    expect run_command("findings db") == lost(4, 6)
  })
}
