// What a station's process does from posting its load until it has the outcome. A waiter remembers
// nothing that isn't on the board, so any other can carry on if it dies.
import io
import system
import ./board { Board, Entry, Refusal }
import ./loads { Load, Ticket }
import ./mill { Mill }
import ./press { Launcher }
import ./receipts { Outcome }

// The longest that a waiter goes without looking at the board, its batch's lock and the clock.
const tick = 1s

pub data Waiter { folder: Mill, ticket: Ticket, program: Setting }

// What a waiter does before its next look at the board.
type Next = look_again | sleep(Duration) | follow(Launcher)

// Posts the load, unless this repeats an earlier post, and organizes the batch if it fills one.
pub fn Waiter.post(self, load: Load, now: Moment) {
  var is_repeat = false
  launched = @organize((edit current) => {
    earlier = current.entries.get(@ticket)?.load else @folder.outcome(@ticket)?.load()
    if earlier is not some(posted) { return current.post(load, now) }
    if not posted.is_same_delivery(load) { fail Refusal.ticket_taken(@ticket) }
    is_repeat = true
    none
  })

  if is_repeat {
    Log.line("olives: {@ticket} was posted before, and keeps its first deadline")
  }

  if launched is some(launcher) { launcher.follow(tick) }
}

pub fn Waiter.wait(self) -> Outcome {
  // The alarm is set before the first look at the board, so that no change falls between them.
  var alarm = @folder.alarm(), last_news = ""
  loop {
    current = @folder.read()
    entry = current.entries.get(@ticket) else {
      return @folder.outcome(@ticket) else fail Refusal.unknown_ticket(@ticket)
    }

    if news(current, entry) is some(latest) and latest != last_news {
      Log.line("olives: {system.unquoted_line(latest)}")
      last_news = latest
    }

    match @act(current, entry) {
      :look_again => {}
      :sleep(pause) => alarm.sleep(pause)
      :follow(launcher) => launcher.follow(tick)
    }
  }
}

// Does whatever the load needs now.
fn Waiter.act(self, current: Board, entry: Entry) -> Next {
  claim never uses Log except [io.File.lock]  // It holds locks: see `Mill.change`.

  match entry.place {
    :waiting => {
      left = current.due_at(entry.load) - Clock.now()
      if left > 0s { return :sleep(min(left, tick)) }
      launched = @organize((edit latest) => latest.claim_if_due(@ticket, Clock.now()))
      if launched is some(launcher) { return :follow(launcher) }
    }
    :withdrawn => @folder.finish_filing()
    :batch(number) => match current.batches[number].stage {
      :claimed => {
        organizer =
          press.take_charge(@folder, number, current.batches[number], 0s) else return :sleep(tick)
        if organizer.start_launcher(@program) is some(launcher) { return :follow(launcher) }
      }
      :started => (press.lock_output(@folder, number, 0s) else return :sleep(tick)).conclude()
      :stuck => return :sleep(tick)
      :pressed(_) => @folder.finish_filing()
    }
  }

  :look_again
}

// Launches the batch that `claim_batch` claims, if any. It takes charge before the claim is saved,
// so that no other waiter can see the batch and get there first.
fn Waiter.organize<E>(self, claim_batch: fn(edit Board) -> Int? fails E) -> Launcher? {
  claim never uses Log except [io.File.lock]  // It holds locks: see `Mill.change`.

  organizer = try @folder.change((edit current) => {
    number = try claim_batch(edit current)
    press.take_charge(@folder, number, current.batches[number], forever)
  })

  organizer.start_launcher(@program)
}

fn news(current: Board, entry: Entry) -> Text? {
  load = entry.load
  match entry.place {
    :waiting => "{load.ticket} is waiting for a batch, until {load.deadline} at the latest"
    :withdrawn => none
    :batch(number) if current.batches[number].stage is :stuck =>
      "batch {number} is stuck with no oil reported, until the miller records or retries it"
    :batch(number) => "{load.ticket} is in batch {number}"
  }
}
