// How a trace's lines end, and what becomes of a last line that has no newline.
import server/scenarios { CommandResult, run_command, start_command, wait, write_file }
import /src/model
import ./fixtures/messages { failure, in_all, line_left }
import ./fixtures/tool { with_tool }
import ./fixtures/traces { failed_write, first_part, ignored_line, second_part }

type Filler = nothing | blank | comment
type LineEnd = lf | crlf | cr

test "a half-written line waits until the file has grown" with scenarios {
  with_tool(() => {
    write_file("live", "1 submit 12\n2 submit 123 after=12\n3 complete 12")
    stderr = "live: 2 new events, 0 already ingested\n" + line_left("live")
    expect run_command("ingest db live") == CommandResult { exit_code: 4, stderr }

    write_file("live", "1 submit 12\n2 submit 123 after=12\n3 complete 123\n")
    expect run_command("ingest db live") == CommandResult {
      stdout: "3: early completion: 123@2 completed before 12@1\n",
      stderr: "live: 1 new event, 2 already ingested\n" + in_all(1),
    }
  })
}

test "blanks or a comment after the last newline aren't a half-written line" with scenarios {
  last_line = each(" \t", "\r", "#", " \t# naïve", "#2 complete a")
  with_tool(() => {
    expect run_command("ingest db -", input: "1 submit a\r\n{last_line}")
      == CommandResult { stderr: "-: 1 new event, 0 already ingested\n" }
  })
}

test "a comment can't swallow a trace whose lines end in a carriage return alone" with scenarios {
  trace = "# run 1\n" + failed_write
  refusal = "a comment may hold a carriage return only at its end"
  with_tool(() => {
    write_file("t", trace.replace("\n", "\r"))
    expect run_command("ingest db t --finished") == failure(3, "t:1: {refusal}")
    expect run_command("ingest db t") == CommandResult {
      exit_code: 4,
      stderr: "t: 0 new events, 0 already ingested\n" + line_left("t"),
    }

    write_file("t", "1 submit w\r\n# run 1\r\n# run 2\r2 submit f after=w\r3 complete f\r")
    expect run_command("ingest db t --finished") == failure(3, "t:3: {refusal}")

    write_file("t", trace.replace("\n", "\r\n"))
    result = run_command("ingest db t")
    expect result.exit_code == 0 and result.stdout == ignored_line
  })
}

test "however its lines end, ingest exits with 0 only if it took all of a trace's events" (
  lines: List<(Filler?, LineEnd)>,
  is_finished: Bool,
) with scenarios {
  var trace = "", events = 0
  for (filler, end) in lines {
    if filler is none { events += 1 }
    trace.add(match filler {
      none => "{events} submit a"
      some(:nothing) => ""
      some(:blank) => " \t"
      some(:comment) => " # 1 submit a"
    })

    trace.add(match end {
      :lf => "\n"
      :crlf => "\r\n"
      :cr => "\r"
    })
  }

  with_tool(() => {
    result = run_command("ingest db - {if is_finished { "--finished" } else { "" }}", input: trace)
    if result.exit_code == 0 {
      expect run_command("status db").stdout.starts_with("events: {events}\n")
    } else {
      expect lines.any(((_, end)) => end is :cr)
      expect result.exit_code == 3 or (result.exit_code == 4 and not is_finished)
    }
  })
}

test "a finding on a last line with no newline can't pass for a clean trace" with scenarios {
  trace = "1 submit w\n2 submit f after=w\n3 complete f"
  with_tool(() => {
    write_file("t", trace)
    expect run_command("ingest db t") == CommandResult {
      exit_code: 4,
      stderr: "t: 2 new events, 0 already ingested\n" + line_left("t"),
    }

    expect run_command("ingest db t --finished") == CommandResult {
      stdout: "3: early completion: f@2 completed before w@1\n",
      stderr: "t: 1 new event, 2 already ingested\n" + in_all(1),
    }

    expect run_command("ingest db t").exit_code == 4
    expect run_command("ingest db -", input: trace + "\n4 complete w\n# the end")
      == CommandResult { stderr: "-: 1 new event, 3 already ingested\n" + in_all(1) }
  })
}

test "files after a half-written line are still read, and 2 and 3 outrank 4" with scenarios {
  with_tool(() => {
    write_file("one", "1 submit x buffers=p\n2 comp")
    write_file("two", "2 complete x\n3 submit y buffers=p\n")
    expect run_command("ingest db one two") == CommandResult {
      exit_code: 4,
      stdout: "3: buffer reuse: y@3 took p before x@1 released it\n",
      stderr: "one: 1 new event, 0 already ingested\n"
        + line_left("one")
        + "two: 2 new events, 0 already ingested\n"
        + in_all(1),
    }

    expect run_command("ingest db one -", input: "5 complete y\n").exit_code == 3
    expect run_command("ingest db one missing").exit_code == 2
  })
}

test "wherever a file is cut, ingest exits with 0 only if it left no event out" with scenarios {
  trace = first_part + "\n  # More.\n" + second_part
  end = each(0..=trace.size)
  begun = trace[..end].lines().count(line => line.get(0) is some('1'..='9'))
  with_tool(() => {
    write_file("cut", trace[..end])
    exit_code = run_command("ingest db cut").exit_code
    saved = match exit_code {
      0 => begun
      4 => begun - 1
      else => panic("a cut file is never refused")
    }

    expect run_command("status db").stdout.starts_with("events: {saved}\n")
  })
}

test "with --finished, a last line is added, skipped or refused as if it had its newline"
    with scenarios {
  (last_line, exit_code, stdout, stderr) = each(
    ("3 complete f", 0, "3: early completion: f@2 completed before w@1\n", "3 new events, 0"),
    ("3 complete w\r", 0, "", "3 new events, 0"),
    ("1 submit w", 0, "", "2 new events, 1"),
    ("# the end", 0, "", "2 new events, 0"),
    (" \t", 0, "", "2 new events, 0"),
    ("3 comp", 3, "", ":3: expected submit, complete or release"),
    ("4 complete f", 3, "", ":3: expected event 3, but found event 4"),
    ("2 submit f", 3, "", ":3: event 2 differs"),
  )

  name = each("t", "-")
  trace = "1 submit w\n2 submit f after=w\n{last_line}"
  with_tool(() => {
    write_file("t", trace)
    result = run_command("ingest db {name} --finished", input: trace)
    expect result.exit_code == exit_code and result.stdout == stdout
    expect result.stderr.contains(stderr)

    write_file("t", trace + "\n")
    expect run_command("ingest whole -").exit_code == 0
    expect run_command("ingest whole {name}", input: trace + "\n") == result
    expect run_command("history db") == run_command("history whole")
  })
}

test "--finished covers each input, and doesn't join one's last line to the next" with scenarios {
  with_tool(() => {
    write_file("one", "1 submit x buffers=p\n2 complete x")
    write_file("two", "3 submit y buffers=p\n4 comp")
    expect run_command("ingest db one two --finished") == CommandResult {
      exit_code: 3,
      stdout: "3: buffer reuse: y@3 took p before x@1 released it\n",
      stderr: "one: 2 new events, 0 already ingested\n"
        + "ring-audit: two:2: expected submit, complete or release after the event number\n"
        + in_all(1),
    }
  })
}

test "with --finished, last newlines make no difference, however often files are ingested" (
  seed: u32,
  split: u8,
  endings: [(Bool, Bool); 3],
) with scenarios {
  steps = model.random_steps(seed, 20)
  middle = Int(split) % (steps.size + 1)
  one = model.lines(steps, 0, middle)
  two = model.lines(steps, middle, steps.size)
  with_tool(() => {
    for run, (is_one_whole, is_two_whole) in endings {
      write_file("one", if is_one_whole { one } else { one.trim_end() })
      write_file("two", if is_two_whole { two } else { two.trim_end() })
      result = run_command("ingest --finished db one two")
      expect result.exit_code == 0
      expect result.stdout == if run == 0 { model.findings(steps) } else { "" }
      expect run_command("history db").stdout == model.history(steps)
      expect run_command("status db").stdout == model.status(steps)
    }
  })
}

test "with --finished, a pipe's line still waits for its newline or the pipe's end" with scenarios {
  with_tool(() => {
    process = start_command("ingest db - --finished")
    process.type_text("1 submit 12\n2 submit 123 after=12\n3 complete 12")
    wait(1s)
    process.type_text("3")
    process.close_input()
    expect process.wait_for_exit(1s) == 0
    expect process.stdout() == "3: early completion: 123@2 completed before 12@1\n"
  })
}
