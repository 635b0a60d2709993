// Ingesting traces that are split, repeated, piped or refused, and what `ingest` says of them.
import server/scenarios {
  CommandResult, becomes_true, run_command, start_command, wait, write_file,
}
import /src/helpers { numbered }
import /src/model
import ./fixtures/messages { conflict, failure, in_all }
import ./fixtures/store_files { log_contents }
import ./fixtures/tool { with_tool }
import ./fixtures/traces { early_line, first_part, reuse_line, second_part }

// Each comment fills more than a chunk, so a file's events on either side are in different ones.
fn in_separate_chunks(parts: [Str]) -> Text { parts.join("#".repeat(1_200_000) + "\n") }

test "a trace that's split across runs is audited as one" with scenarios {
  with_tool(() => {
    expect run_command("ingest db first") == CommandResult {
      stdout: early_line,
      stderr: "first: 3 new events, 0 already ingested\n" + in_all(1),
    }

    expect run_command("ingest db second") == CommandResult {
      stdout: reuse_line,
      stderr: "second: 3 new events, 0 already ingested\n" + in_all(2),
    }
  })
}

test "a chunk that's ingested again adds nothing, under any name" with scenarios {
  with_tool(() => {
    expect run_command("ingest db first second").stdout == early_line + reuse_line
    expect run_command("ingest db -", input: first_part)
      == CommandResult { stderr: "-: 0 new events, 3 already ingested\n" + in_all(2) }
  })
}

test "lines from a pipe are saved and audited as they arrive" with scenarios {
  with_tool(() => {
    process = start_command("ingest db -")
    process.type_text(first_part + "4 comp")
    expect becomes_true(1s, () => process.stdout() == early_line)
    process.type_text("lete send-a\n5 submit send-b buffers=page-0,page-1\n")
    expect becomes_true(1s, () => process.stdout() == early_line + reuse_line)

    process.signal(:kill)
    expect run_command("ingest db second").stderr
      .ends_with("1 new event, 2 already ingested\n" + in_all(2))
  })
}

test "a refused line is named, and the events before it are kept" with scenarios {
  with_tool(() => {
    expect run_command("ingest db second first")
      == failure(3, "second:1: expected event 1, but found event 4")
    expect run_command("ingest db -", input: first_part + "4 complete\n") == CommandResult {
      exit_code: 3,
      stdout: early_line,
      stderr: "ring-audit: -:5: expected a tag, with no comma or equals sign\n" + in_all(1),
    }

    expect run_command("ingest db -", input: numbered("submit other"))
      == conflict(1, 1, findings: 1)
    expect run_command("ingest db second").stdout == reuse_line
  })
}

test "a large total is in plain digits, though a summary's counts have commas" with scenarios {
  with_tool(() => {
    write_file("t", numbered("submit a buffers=p" + "; submit a buffers=p".repeat(1000)))
    expect run_command("ingest db t t").stderr
      == "t: 1,001 new events, 0 already ingested\n"
        + "t: 0 new events, 1,001 already ingested\n"
        + in_all(1000)
  })
}

test "a summary counts the events of all of a file's chunks" with scenarios {
  with_tool(() => {
    expect run_command("ingest db first").exit_code == 0
    write_file("long", in_separate_chunks([first_part, first_part + second_part, "7 release z\n"]))
    expect run_command("ingest db long") == CommandResult {
      stdout: reuse_line,
      stderr: "long: 4 new events, 6 already ingested\n" + in_all(2),
    }
  })
}

test "a refused line is numbered from the start of its own file" with scenarios {
  with_tool(() => {
    write_file("long", in_separate_chunks([first_part, second_part, "\n8 release z\n"]))
    expect run_command("ingest db first long") == CommandResult {
      exit_code: 3,
      stdout: early_line + reuse_line,
      stderr: "first: 3 new events, 0 already ingested\n"
        + "ring-audit: long:11: expected event 7, but found event 8\n"
        + in_all(2),
    }
  })
}

// A pipe's chunks are whatever has arrived, so this cuts them anywhere, even inside a line.
test "what's reported doesn't depend on how the input arrives" (
  seed: u32,
  piece_sizes: [u8; 8],
  is_refused: Bool,
) with scenarios {
  steps = model.random_steps(seed, 30)
  input = model.lines(steps, 0, 20) + "# again\n\n" + model.lines(steps, 5, 30)
  with_tool(() => {
    process = start_command("ingest db -")
    var sent = 0
    for size in piece_sizes {
      end = min(sent + Int(size), input.size)
      process.type_text(input[sent..end])
      wait(10ms)
      sent = end
    }

    process.type_text(input[sent..] + if is_refused { "32 release a\n" } else { "" })
    process.close_input()
    exit_code = process.wait_for_exit(1s) else panic("the input has ended")

    expect process.stdout() == model.findings(steps)
    closing = model.closing_lines(steps)
    expect (exit_code, process.stderr())
      == if is_refused {
        (3, "ring-audit: -:48: expected event 31, but found event 32\n" + closing)
      } else {
        (0, "-: 30 new events, 15 already ingested\n" + closing)
      }
  })
}

test "a repeated chunk isn't written to the log again" with scenarios {
  with_tool(() => {
    expect run_command("ingest db first").exit_code == 0
    before = log_contents()
    expect run_command("ingest db first first").exit_code == 0
    expect log_contents() == before
  })
}
