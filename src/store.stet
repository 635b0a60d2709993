// Keeps a history in a folder. The log of ingested chunks is the only data that's saved, and the
// history and its indexes are rebuilt from it. It has no checkpoints, since the history keeps every
// event, and so a snapshot would be no smaller.
import backoff
import error
import server/wal
import ./chunk { Applied, replayed, split_lines }
import ./event_count { EventCount }
import ./history { History }

const log_name = "trace"

// An ingestion moves the log at most once, so only a long series of them can use these up.
const max_read_attempts = 20

// While this is open, no other process can ingest into the folder.
pub unique type Store { pub readonly history: History, log: wal.BlockingLog, count: EventCount }

// The log has fewer events than it once had.
pub data LostEvents { found: Size, saved: u64 }

// True if the history has every event that the store's count says was saved.
pub spec fn Store.is_whole(self) -> Bool { @history.entries.size >= @count.saved }

// Creates the folder and the log if they're missing. It accepts a log that has lost its end, since
// ingesting the trace again is what mends that.
pub fn open(folder: Path) -> Store {
  claim if succeeds { last wal.BlockingLog.repair returned true }

  var history = History.new()
  var log = wal.open_blocking(folder, log_name, record => replay(edit history, record))

  // Otherwise an event could be reported as already ingested, and then be lost.
  if not log.repair() {
    fail error.other("the log can't be made safe again after a crash")
  }

  Store { history, log, count: event_count.open(folder) }
}

// Takes no lock, so it can run during an ingestion.
pub fn read(folder: Path) -> History {
  claim if succeeds {
    last event_count.read returned count and result.entries.size >= count
  }

  // The count is read first, since an ingestion may raise it once the log has been read.
  saved = event_count.read(folder)

  // An ingestion that starts meanwhile may move the log to its other file. That fails the read as
  // busy, and it has to begin again from an empty history.
  history = backoff.retry(
    () => read_log(folder),
    should_retry: problem => problem.cause is :busy,
    max_attempts: max_read_attempts,
    max_delay: 1s,
  )

  if events_missing_from(history, saved) is some(lost) { fail lost }
  history
}

pub fn Store.lost_events(self) -> LostEvents? { events_missing_from(@history, @count.saved) }

fn events_missing_from(history: History, saved: u64) -> LostEvents? {
  found = history.entries.size
  if found < saved { LostEvents { found, saved } } else { none }
}

fn read_log(folder: Path) -> History {
  var history = History.new()
  wal.read(folder, log_name, record => replay(edit history, record))
  history
}

// Returns once the chunk's new events are on disk. If it fails, the history in memory may be ahead
// of the log, so the Store must not be used again.
pub fn Store.add_chunk(edit self, lines: [u8]) -> Applied {
  // It answers for the whole chunk that it was given.
  claim if succeeds { last chunk.apply(_, lines) returned result }

  // All that's logged is one record, which rebuilds the history when it's replayed.
  claim wal.BlockingLog.append.calls.size <= 1
  claim before wal.BlockingLog.append(_, record) {
    last chunk.apply returned applied and record == applied.new_lines
  }

  claim if succeeds {
    identical(replayed(old @history, split_lines(result.new_lines)), some(@history))
      and (result.new_lines.is_empty() or wal.BlockingLog.append(_, result.new_lines) returned _)
  }

  // The count is raised only once the events are in the log.
  claim before EventCount.raise_to(_, _) {
    last chunk.apply returned applied
      and (applied.new_lines.is_empty() or wal.BlockingLog.append returned _)
  }

  applied = chunk.apply(edit @history, lines)
  if not applied.new_lines.is_empty() { @log.append(applied.new_lines) }
  @count.raise_to(@history.entries.size)
  applied
}

fn replay(edit history: History, record: [u8]) -> Bool {
  claim identical(
    replayed(old history, split_lines(record)),
    if result { some(history) } else { none },
  )

  chunk.apply(edit history, record).refusal is none
}
