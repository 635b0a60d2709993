// A small file beside the log, which says how many events the log is known to have saved. Without
// it, a log that has lost its end can't be told from one whose last write was torn by a crash.
//
// It's written only after those events are synced, so it's never too high. It isn't synced itself,
// to keep ingestion at one sync for each chunk, so after a crash it may be too low, or torn.
import crc
import io

const file_name = "event-count"
const file_size = 12  // the count, and then its checksum

pub unique type EventCount { file: io.File, pub readonly saved: u64 }

// Creates the file if it's missing. Only the process that has the log open may call this.
pub fn open(folder: Path) -> EventCount {
  file = io.open_to_write("{folder}/{file_name}", durable: false)
  saved = count_in(file)
  EventCount { file, saved }
}

// Returns 0 if the store has no count.
pub fn read(folder: Path) -> u64 {
  file = io.open("{folder}/{file_name}") catch io.Error { reason: :missing | :not_folder, .. } {
    return 0
  }

  count_in(file)
}

// The count never goes down, so a log that was cut short is noticed until it's whole again.
pub fn EventCount.raise_to(edit self, events: Size) {
  claim @saved >= old @saved

  count = u64(events)
  if count <= @saved { return }
  @file.write_at(0, concat([count.le_bytes(), checksum(count).le_bytes()]))
  @saved = count
}

// Returns 0 if the file is empty or torn.
fn count_in(file: io.File) -> u64 {
  contents = file.read_exact(0, file_size) else return 0
  if contents.le64(0) is some(count) and contents.le32(8) == checksum(count) { count } else { 0 }
}

fn checksum(count: u64) -> u32 { crc.crc32c(0, count.le_bytes()) }
