// Compares the commands with the plain auditor in src/model.tests, on generated traces.
import server/scenarios { CommandResult, run_command }
import /src/model
import ./fixtures/messages { failure }
import ./fixtures/tool { with_tool }

// Compares all that the queries print, and their exit codes, with the model's, under every filter.
fn expect_models_answers(steps: [model.Step]) {
  expect run_command("status db") == CommandResult { stdout: model.status(steps) }

  tags: List<model.Tag?> = [none, :a, :b, :c]
  buffers: List<model.Buffer?> = [none, :x, :y]
  for tag in tags {
    for buffer in buffers { expect_filtered_answers(steps, tag, buffer) }
  }
}

fn expect_filtered_answers(steps: [model.Step], tag: model.Tag?, buffer: model.Buffer?) {
  filter = (tag.map(each => " --tag {each.name}") else "")
    + (buffer.map(each => " --buffer {each.name}") else "")
  history = run_command("history db{filter}")
  failed = run_command("history db --failed{filter}")
  findings = run_command("findings db{filter}")
  warnings = model.warnings(steps)

  if tag is some(name) and not model.mentions_tag(steps, name) {
    expect history == failure(2, "the history has no tag named {name.name}")
    expect failed == history
    expect findings == CommandResult { ..history, stderr: warnings + history.stderr }
  } else if buffer is some(name) and model.last_use_of(steps, name) is none {
    expect history == failure(2, "the history has no buffer named {name.name}")
    expect failed == history
    expect findings == CommandResult { ..history, stderr: warnings + history.stderr }
  } else {
    expect history == CommandResult { stdout: model.history(steps, tag, buffer) }
    expect failed == CommandResult { stdout: model.history(steps, tag, buffer, only_failed: true) }
    stdout = model.findings(steps, tag, buffer)
    exit_code = if stdout.is_empty() { 0 } else { 1 }
    expect findings == CommandResult { exit_code, stdout, stderr: warnings }
  }
}

test "generated traces get the model's answers" (steps: List<model.Step>) with scenarios {
  with_tool(() => {
    result = run_command("ingest db -", input: model.lines(steps, 0, steps.size))
    expect result.exit_code == 0 and result.stdout == model.findings(steps)
    expect_models_answers(steps)
  })
}

test "overlapping chunks give the model's answers, under every filter" (
  seed: u32,
  chunks: [(u8, u8); 4],
) with scenarios {
  steps = model.random_steps(seed, 100)
  with_tool(() => {
    var done = 0
    for (overlap, size) in chunks {
      start = max(done - Int(overlap), 0)
      end = min(start + Int(size), steps.size)
      added = max(end - done, 0)
      summary =
        "{added.with_noun("new event", "new events")}, {end - start - added} already ingested"
      stdout = model.findings(steps[..done + added])[model.findings(steps[..done]).size..]
      expect run_command("ingest db -", input: model.lines(steps, start, end)) == CommandResult {
        stdout,
        stderr: "-: {summary}\n" + model.closing_lines(steps[..done + added]),
      }

      done += added
      findings = run_command("findings db")
      expect findings.stdout == model.findings(steps[..done])
      expect findings.stderr.contains("unmatched completion")
        == not run_command("status db").stdout.contains("unmatched completions: 0\n")
    }

    expect run_command("ingest db -", input: model.lines(steps, done, steps.size)).exit_code == 0
    expect_models_answers(steps)
  })
}
