// Completions' results, operations with several completions, and optional submissions.
import server/scenarios { CommandResult, run_command, write_file }
import /src/helpers { numbered }
import ./fixtures/messages { conflict, guessed_warning, in_all, status_of, unmatched_warning }
import ./fixtures/tool { with_tool }
import ./fixtures/traces { append, failed_in_append, lost_write }

// Ingests the start of the trace, for each place where it can be split, and then all of it twice.
// Between them the two runs print `findings`, and the second says `closing` after its summaries.
fn ingest_split_and_repeated(trace: Str, findings: Str, closing: Str) {
  lines = trace.lines()
  start = lines[..each(0..=lines.size)].map(line => "{line}\n").join("")
  first = run_command("ingest db -", input: start)
  write_file("t", trace)
  second = run_command("ingest db t t")

  expect first.exit_code == 0 and second.exit_code == 0
  expect first.stdout + second.stdout == findings
  expect second.stderr.lines()[2..] == closing.lines()
}

const multishot = """
  1 submit open
  2 submit recv after=open buffers=p
  3 submit w after=recv
  4 complete recv result=512 more
  5 complete recv more
  6 complete open
  7 submit recv
  8 complete recv result=-105
  9 complete w result=512
  10 complete recv more result=064
  11 release recv
  12 complete z result=-9 more
  13 complete z

  """

const first_receive =
  "recv@2 after=open@1 buffers=p completed=4,5,8 results=512,?,-105 released=11\n"

const marked = """
  1 submit w
  2 submit a buffers=p optional after=w
  3 submit b after=a
  4 complete w result=-28
  5 complete a result=0
  6 complete b result=0
  7 release a
  8 submit a optional buffers=p
  9 submit c after=a
  10 complete a result=-62
  11 submit a
  12 submit optional after=a
  13 complete a result=-62
  14 complete c result=1
  15 complete optional result=1

  """

test "a flush that succeeds after its write failed is reported, and a repeat can't drop its result"
    with scenarios {
  input = numbered(
    "submit write buffers=p; submit flush after=write; complete write result=-5; "
      + "complete flush result=0; submit next buffers=p"
  )

  stdout = "4: ignored failure: flush@2 succeeded after write@1 failed with -5\n"
    + "5: buffer reuse: next@5 took p before write@1 released it\n"
  with_tool(() => {
    expect run_command("ingest db -", input: input)
      == CommandResult { stdout, stderr: "-: 5 new events, 0 already ingested\n" + in_all(2) }
    expect run_command("ingest db -", input: "3 complete write result=-005\n4 complete flush\n")
      == conflict(2, 4, findings: 2)
  })
}

test "one event's findings are in order of the predecessor's name, whatever their kind"
    with scenarios {
  input = """
    1 submit a
    2 submit b
    3 submit d after=c,b,a
    4 submit e after=a
    5 submit g after=a
    6 submit h after=b
    7 complete a result=-28
    8 complete c result=-2147483648
    9 complete d result=4096
    10 complete e result=-125
    11 complete g
    12 complete h result=-125
    13 complete b result=-5
    14 complete x result=2147483648

    """

  after_a = "9: ignored failure: d@3 succeeded after a@1 failed with -28\n"
  warning = unmatched_warning(1, event: 8, tag: "c")
  with_tool(() => {
    expect run_command("ingest db -", input: input) == CommandResult {
      exit_code: 3,
      stderr: "ring-audit: -:14: expected a result from -2147483648 to 2147483647\n"
        + warning
        + in_all(4),
      stdout: after_a
        + "9: early completion: d@3 completed before b@2\n"
        + "9: ignored failure: d@3 succeeded after c@? failed with -2147483648\n"
        + "12: early completion: h@6 completed before b@2\n",
    }

    expect run_command("findings db --tag a")
      == CommandResult { exit_code: 1, stdout: after_a, stderr: warning }
  })
}

test "an operation keeps all its completions, wherever the trace was split and repeated"
    with scenarios {
  findings = "4: early completion: recv@2 completed before open@1\n"
  closing = guessed_warning(1, event: 8, tag: "recv")
    + unmatched_warning(2, event: 12, tag: "z")
    + in_all(1)
  with_tool(() => {
    ingest_split_and_repeated(multishot, findings, closing)

    expect run_command("history db").stdout
      == "open@1 completed=6\n"
        + first_receive
        + "w@3 after=recv@2 completed=9 results=512\n"
        + "recv@7 completed=10 results=64 more\n"
        + "z@? completed=12 results=-9 more\n"
        + "z@? completed=13\n"
    expect run_command("status db") == status_of(
      events: 13,
      submissions: 4,
      in_flight: 1,
      unmatched_completions: 2,
      buffers: 1,
      findings: 1,
      guessed_matches: 1,
      failed_completions: 2,
    )
  })
}

test "history --failed lists the operations with a failed completion, first or later"
    with scenarios {
  with_tool(() => {
    expect run_command("ingest db -", input: multishot).exit_code == 0

    for (filter, stdout) in [
      ("", first_receive + "z@? completed=12 results=-9 more\n"),
      ("--tag recv", first_receive),
      ("--buffer p", first_receive),
      ("--tag w", ""),
      ("--tag z --buffer p", ""),
    ] {
      expect run_command("history db --failed {filter}") == CommandResult { stdout }
    }

    expect run_command("findings db --failed").exit_code == 2
  })
}

test "an optional failure is listed but not reported, and a repeat can't drop the mark"
    with scenarios {
  with_tool(() => {
    expect run_command("ingest db -", input: append) == CommandResult {
      stdout: lost_write,
      stderr: "-: 6 new events, 0 already ingested\n" + in_all(1),
    }

    expect run_command("history db --failed") == CommandResult { stdout: failed_in_append }
    expect run_command("ingest db -", input: "# again\n1 submit reserve\n")
      == conflict(2, 1, findings: 1)
  })
}

test "a mark stays with its own submission, wherever the trace was split and repeated"
    with scenarios {
  findings = "5: ignored failure: a@2 succeeded after w@1 failed with -28\n"
    + "15: ignored failure: optional@12 succeeded after a@11 failed with -62\n"
  with_tool(() => {
    ingest_split_and_repeated(marked, findings, closing: in_all(2))

    expect run_command("history db --tag a").stdout.lines() == [
      "a@2 after=w@1 buffers=p optional completed=5 results=0 released=7",
      "a@8 buffers=p optional completed=10 results=-62",
      "a@11 completed=13 results=-62",
    ]

    expect run_command("status db") == status_of(
      events: 15,
      submissions: 7,
      buffers: 1,
      buffers_not_free: 1,
      findings: 2,
      failed_completions: 3,
    )
  })
}

test "a predecessor may be marked after it's named, but only once" with scenarios {
  input = numbered(
    "submit d after=x,y; submit x optional; complete x result=-95; complete y result=-2; "
      + "complete d result=0; submit e optional optional"
  )

  warning = unmatched_warning(1, event: 4, tag: "y")
  with_tool(() => {
    expect run_command("ingest db -", input: input) == CommandResult {
      exit_code: 3,
      stderr: "ring-audit: -:6: a submission may be marked optional only once\n"
        + warning
        + in_all(1),
      stdout: "5: ignored failure: d@1 succeeded after y@? failed with -2\n",
    }

    expect run_command("findings db --tag x") == CommandResult { stderr: warning }
  })
}
