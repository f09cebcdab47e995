// What the miller can do about a batch whose command reported no oil.
import io
import ./board { Board }
import ./loads { Litres }
import ./mill { Mill }
import ./press

// Waiters lock a batch's output for a moment to look at it, and this outlasts that.
const patience = 3s

pub data StillRunning { batch: Int }

pub StillRunning is Shown {
  fn text(self) -> LogLine { "the command for batch {@batch} is still running" }
}

pub fn record(folder: Mill, number: Int, oil: Litres) {
  decide(folder, number, (edit current) => current.record(number, oil))
}

pub fn retry(folder: Mill, number: Int) {
  decide(folder, number, (edit current) => current.retry(number))
}

fn decide<E>(folder: Mill, number: Int, decision: fn(edit Board) fails E) {
  claim never uses Log except [io.File.lock]  // It holds locks: see `Mill.change`.

  output = press.lock_output(folder, number, patience) else fail StillRunning { batch: number }
  output.conclude()  // With no waiter left, there may be a report that nobody has read.
  folder.change(decision)
}
