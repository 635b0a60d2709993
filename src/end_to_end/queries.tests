// What `findings`, `history` and `status` list, with and without filters.
import server/scenarios { CommandResult, run_command, write_file }
import /src/helpers { numbered }
import ./fixtures/messages { failure, in_all, status_of }
import ./fixtures/tool { with_tool }
import ./fixtures/traces { early_line, reuse_line }

test "findings are listed by the tag of either operation, by buffer, or by both" with scenarios {
  with_tool(() => {
    expect run_command("findings db") == CommandResult {}
    expect run_command("ingest db first second").exit_code == 0

    for (filter, stdout) in [
      ("", early_line + reuse_line),
      ("--tag send-a", early_line + reuse_line),
      ("--tag flush", early_line),
      ("--tag send-b", reuse_line),
      ("--buffer page-0", reuse_line),
      ("--tag send-a --buffer page-0", reuse_line),
    ] {
      expect run_command("findings db {filter}") == CommandResult { exit_code: 1, stdout }
    }

    expect run_command("findings db --buffer page-1") == CommandResult {}
    expect run_command("findings db --tag flush --buffer page-0") == CommandResult {}
  })
}

test "a mistyped name isn't taken for one that has no findings" with scenarios {
  with_tool(() => {
    expect run_command("ingest db first").exit_code == 0
    expect run_command("findings db --tag flsh") == failure(2, "the history has no tag named flsh")
    expect run_command("findings db --buffer flush")
      == failure(2, "the history has no buffer named flush")
    expect run_command("findings bd") == failure(2, "bd: there's no store here")
  })
}

test "a second tag or buffer is refused, so that the first isn't silently dropped" with scenarios {
  command = each("findings", "history")
  with_tool(() => {
    expect run_command("ingest db first second").exit_code == 0
    for (option, one, other) in [("--tag", "flush", "send-b"), ("--buffer", "page-0", "page-1")] {
      expect run_command("{command} db {option} {one} {option} {other}")
        == failure(2, "{option} was given twice (see --help)")
    }
  })
}

test "operations are listed by tag, by buffer, or by both" with scenarios {
  send_a = "send-a@1 buffers=page-0 completed=4 released=6\n"
  flush = "flush@2 after=send-a@1 completed=3\n"
  send_b = "send-b@5 buffers=page-0,page-1\n"
  with_tool(() => {
    expect run_command("ingest db first second").exit_code == 0

    for (filter, stdout) in [
      ("", send_a + flush + send_b),
      ("--tag flush", flush),
      ("--buffer page-0", send_a + send_b),
      ("--tag send-b --buffer page-0", send_b),
    ] {
      expect run_command("history db {filter}") == CommandResult { stdout }
    }

    expect run_command("history db --tag x") == failure(2, "the history has no tag named x")
  })
}

test "events that match nothing are kept and counted" with scenarios {
  with_tool(() => {
    input = numbered("complete lost; release send-a; submit c after=d buffers=e; release c", 7)
    expect run_command("ingest db first second -", input: input).exit_code == 0
    expect run_command("history db").stdout
      .ends_with("lost@? completed=7\nd@?\nc@9 after=d@? buffers=e released=10\n")

    expect run_command("status db") == status_of(
      events: 10,
      submissions: 4,
      in_flight: 2,
      unmatched_completions: 1,
      unmatched_releases: 1,
      buffers: 3,
      buffers_not_free: 2,
      findings: 2,
    )
  })
}

test "a finding reads the same after its predecessor has been submitted" with scenarios {
  line = "2: early completion: b@1 completed before a@?\n"
  with_tool(() => {
    expect run_command("ingest db -", input: numbered("submit b after=a; complete b")).stdout
      == line
    expect run_command("ingest db -", input: numbered("submit a", 3)).exit_code == 0
    expect run_command("findings db").stdout == line
  })
}

test "odd but valid uses of tags and buffers get the same answers from every command"
    with scenarios {
  input = """
    1 submit log after=log
    2 complete log
    3 submit sync after=late buffers=q
    4 submit a buffers=p,p
    5 submit late buffers=p,q
    6 release x
    7 release a
    8 submit b buffers=p
    9 submit w
    10 submit r after=w optional
    11 submit f after=r
    12 complete w result=-5
    13 complete r result=-125
    14 complete f result=0

    """

  // `log` depends on itself, and the optional `r` doesn't pass the failure of `w` on to `f`.
  took_q = "5: buffer reuse: late@5 took q before sync@3 released it\n"
  stdout = "2: early completion: log@1 completed before log@1\n"
    + "5: buffer reuse: late@5 took p before a@4 released it\n"
    + took_q
    + "8: buffer reuse: b@8 took p before late@5 released it\n"
  with_tool(() => {
    write_file("t", input)
    expect run_command("ingest db t")
      == CommandResult { stdout, stderr: "t: 14 new events, 0 already ingested\n" + in_all(4) }
    expect run_command("findings db --buffer q") == CommandResult { exit_code: 1, stdout: took_q }

    // `late` was mentioned before `a`, but a buffer's users are listed as they were submitted.
    expect run_command("history db --buffer p")
      == CommandResult { stdout: "a@4 buffers=p released=7\nlate@5 buffers=p,q\nb@8 buffers=p\n" }
    expect run_command("status db") == status_of(
      events: 14,
      submissions: 8,
      in_flight: 4,
      unmatched_releases: 1,
      buffers: 2,
      buffers_not_free: 2,
      findings: 4,
      failed_completions: 2,
    )

    expect run_command("findings db --buffer sync")
      == failure(2, "the history has no buffer named sync")
    expect run_command("history db --tag a --tag b")
      == failure(2, "--tag was given twice (see --help)")
  })
}
