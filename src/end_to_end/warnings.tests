// The warnings of guessed matches and unmatched completions.
import server/scenarios { CommandResult, run_command, write_file }
import /src/helpers { numbered }
import ./fixtures/messages {
  failure, guessed_warning, in_all, line_left, status_of, unmatched_warning,
}
import ./fixtures/tool { with_tool }
import ./fixtures/traces { failed_write, ignored_line }

// Events 4 and 8 could each have gone to either of the first two submissions of `a`.
const pooled = """
  1 submit a buffers=p
  2 submit b after=a
  3 submit a buffers=q
  4 complete a
  5 complete b
  6 complete a
  7 submit a
  8 release a
  9 release a
  10 complete a

  """

const pooled_warning = guessed_warning(2, event: 4, tag: "a")

test "guessed matches are counted once, and findings warns of them under any filter"
    with scenarios {
  with_tool(() => {
    write_file("t", pooled)
    summaries = "t: 10 new events, 0 already ingested\nt: 0 new events, 10 already ingested\n"
    expect run_command("ingest db t t") == CommandResult { stderr: summaries + pooled_warning }

    expect run_command("status db")
      == status_of(events: 10, submissions: 4, buffers: 2, guessed_matches: 2)

    for filter in ["", "--tag b", "--buffer q"] {
      expect run_command("findings db {filter}") == CommandResult { stderr: pooled_warning }
    }
  })
}

test "ingest warns of the whole store's guessed matches as it ends with 0, 3 or 4" with scenarios {
  with_tool(() => {
    expect run_command("ingest db -", input: pooled).exit_code == 0

    summary = "-: 0 new events, 0 already ingested\n"
    expect run_command("ingest db -") == CommandResult { stderr: summary + pooled_warning }
    expect run_command("ingest db -", input: "12 submit c\n") == CommandResult {
      exit_code: 3,
      stderr: "ring-audit: -:1: expected event 11, but found event 12\n" + pooled_warning,
    }

    expect run_command("ingest db -", input: "11 sub")
      == CommandResult { exit_code: 4, stderr: summary + line_left("-") + pooled_warning }
    expect run_command("ingest db missing") == failure(2, "missing: no such file or folder")
  })
}

test "a finding that a dropped notice causes comes with a warning" with scenarios {
  input = numbered(
    "submit t buffers=p; complete t; submit t buffers=q; complete t; release t; submit u buffers=q"
  )

  with_tool(() => {
    expect run_command("ingest db -", input: input).exit_code == 0
    expect run_command("findings db") == CommandResult {
      exit_code: 1,
      stdout: "6: buffer reuse: u@6 took q before t@3 released it\n",
      stderr: guessed_warning(1, event: 5, tag: "t"),
    }
  })
}

test "completions that match nothing can't pass for a clean trace" with scenarios {
  input = numbered("submit 0x10; submit 0x20 after=0x10; complete 32; complete 16")
  warning = unmatched_warning(2, event: 3, tag: "32")
  with_tool(() => {
    expect run_command("ingest db -", input: input)
      == CommandResult { stderr: "-: 4 new events, 0 already ingested\n" + warning }
    expect run_command("findings db") == CommandResult { stderr: warning }
  })
}

test "the first unmatched completion is the earliest, and not the first to be named"
    with scenarios {
  input = numbered("submit c after=b; complete a" + "; complete b".repeat(1000))
  with_tool(() => {
    expect run_command("ingest db -", input: input).exit_code == 0
    expect run_command("findings db").stderr == unmatched_warning(1001, event: 2, tag: "a")
  })
}

test "a stray completion that hides a failure comes with a warning" with scenarios {
  input = failed_write + numbered("complete w result=0; submit g after=w; complete g result=0", 5)
  warning = unmatched_warning(1, event: 5, tag: "w")
  with_tool(() => {
    expect run_command("ingest db -", input: input) == CommandResult {
      stdout: ignored_line,
      stderr: "-: 7 new events, 0 already ingested\n" + warning + in_all(1),
    }

    expect run_command("findings db --tag g") == CommandResult { stderr: warning }
  })
}
