// The folder that a mill's stations share.
//
//   board.json            the loads and batches that aren't settled yet
//   lock                  held by whoever is changing the board
//   receipts/TICKET.json  what became of each settled load
//
// Files are replaced whole, so reading one needs no lock. The kernel releases a lock when its
// holder dies, so none is ever stale.
import file_watch
import io
import json { Json }
import tasks
import ./board { Board, Refusal, Sizes }
import ./loads { Ticket }
import ./receipts { Outcome }

const board_name = "board.json"

pub type Mill { pub readonly top: Path }

pub type FolderError =
  | not_a_mill(Text)
  | board_lost(Text)
  | other_sizes(Sizes)
  | damaged(file: Text, json.Error)

pub FolderError is Shown {
  fn text(self) -> LogLine {
    match self {
      :not_a_mill(folder) => "{folder} isn't a mill's folder, which `init` makes"
      :board_lost(folder) =>
        "{folder} has batches or receipts but no board.json, so use a new folder"
      :other_sizes(sizes) =>
        "this mill already has batches of {sizes.full_at} to {sizes.capacity} kg"
      :damaged(file, reason) => "{file} is damaged: {reason}"
    }
  }
}

pub fn Mill.new(top: Path) -> Mill { Mill { top } }

// Makes the folder, or finishes making it. A board that's there already keeps its loads.
pub fn Mill.create(self, sizes: Sizes) {
  io.make_folders("{@top}/receipts")
  _lock = @lock()
  saved = read_saved<Board>(@board_file())

  // A new board would give out the numbers of earlier batches again.
  if saved is none and @has_history() { fail FolderError.board_lost(@top.display()) }

  found = saved else Board.new(sizes)
  if found.sizes != sizes { fail FolderError.other_sizes(found.sizes) }
  @save(found)
}

fn Mill.has_history(self) -> Bool {
  io.exists("{@top}/batches") or not io.list_names("{@top}/receipts").is_empty()
}

// Returns the board, which may be out of date at once. To act on it, use `change`.
pub fn Mill.read(self) -> Board {
  read_saved<Board>(@board_file()) else fail FolderError.not_a_mill(@top.display())
}

// Lets `step` change the board while every other change waits, and makes that durable with one
// rename.
pub fn Mill.change<R: Owned, E>(self, step: fn(edit Board) -> R fails E) -> R {
  // Printing stops for as long as a terminal is paused, so it's never done while others wait for a
  // lock. A wait for a lock only says so after ten seconds, and before it has that lock.
  claim never uses Log except [io.File.lock]

  _ = @read()  // This keeps a lock file out of a folder that was named by mistake.
  _lock = @lock()
  before = @read()
  var current = copy before
  result = step(edit current)

  // A needless save would wake every waiter. But the last writer may have died before its sync.
  if current == before { io.sync(@top) } else { @save(current) }
  @file_outcomes(edit current)
  result
}

// Claims take the same lock, so of a withdrawal and a claim at the same moment, exactly one wins.
pub fn Mill.withdraw(self, ticket: Ticket) {
  @change((edit current) => match @outcome(ticket) {
    none => current.withdraw(ticket)
    some(:withdrawn(_)) => {}
    some(:pressed(receipt)) => fail Refusal.already_claimed(ticket, batch: receipt.batch)
  })
}

// Files the outcomes of settled loads, in case whoever settled them died before doing so.
pub fn Mill.finish_filing(self) {
  @change(_ => {})
}

// Returns what became of a load. Every load that has left the board has an outcome.
pub fn Mill.outcome(self, ticket: Ticket) -> Outcome? { read_saved<Outcome>(@outcome_file(ticket)) }

// Tells a waiter when the board has been saved. It only saves time: without inotify, as when the
// user's watches have run out, every sleep just lasts its full length.
pub type Alarm { watch: file_watch.TreeWatch? }

pub fn Mill.alarm(self) -> Alarm {
  Alarm { watch: some(file_watch.watch_tree(@top, ["/batches", "/receipts"])) catch _ { none } }
}

// Returns after `limit`, or sooner if the board has been saved since the last call.
pub fn Alarm.sleep(edit self, limit: Duration) {
  if edit @watch is some(watch) {
    tasks.limit_waits(limit, () => wait_for_save(edit watch)) catch _ { @watch = none }
  } else {
    _ = tasks.sleep(limit)
  }
}

fn wait_for_save(edit watch: file_watch.TreeWatch) {
  while watch.next() is some(changes) {
    if changes.any(change => change.name == board_name.bytes) { return }
  }
}

// If this is interrupted, the loads are still on the board, and the next change files them again.
fn Mill.file_outcomes(self, edit current: Board) {
  // No load leaves the board before its outcome has been saved.
  claim before Board.drop_settled(board) {
    every outcome in board.outcomes() { Mill.save_outcome(_, outcome) returned _ }
  }

  outcomes = current.outcomes()
  if outcomes.is_empty() { return }
  for outcome in outcomes { @save_outcome(outcome) }
  current.drop_settled()
  @save(current)
}

// `io.lock` would make a file that only its owner can open, and stations may be different users.
fn Mill.lock(self) -> io.File {
  file = io.open_to_write("{@top}/lock", durable: false)
  file.lock()
  file
}

fn Mill.save_outcome(self, outcome: Outcome) {
  claim if succeeds { io.save(durable: true) returned _ }

  write_saved(@outcome_file(outcome.load().ticket), outcome)
}

fn Mill.save(self, current: Board) { write_saved(@board_file(), current) }
fn Mill.board_file(self) -> Path { "{@top}/{board_name}" }
fn Mill.outcome_file(self, ticket: Str) -> Path { "{@top}/receipts/{ticket}.json" }

fn read_saved<T: Json + Owned>(file: Path) -> T? {
  contents = io.read(file) catch io.Error { reason: :missing, .. } { return none }
  json.decode_saved<T>(contents) catch e { fail FolderError.damaged(file: file.display(), e) }
}

fn write_saved<T: Json>(file: Path, value: T) {
  io.save(file, "{json.pretty(json.encode(value))}\n")
}
