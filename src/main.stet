// The command line. README.md describes each command.
import cli
import error
import exec
import io
import system
import unicode
import zone
import ./board { Board, Sizes }
import ./loads { Kilograms, Kind, Litres, Load, Name, Thousandths, Ticket }
import ./mill { Mill }
import ./miller
import ./press
import ./status
import ./waiter { Waiter }

// Pools small loads of olives into batches, through a folder that the weighing stations share.
data Olives { mill: cli.File, action: Action }

type Action =
  | init(Init)                          // make the shared folder
  | post(ticket: Ticket, Post)          // post a load, and wait for its receipt
  | wait(ticket: Ticket, Press)         // wait for a load that's posted already
  | withdraw(ticket: Ticket)            // take a load back, unless it's in a batch
  | record(batch: Int, litres: Litres)  // record the oil of a stuck batch
  | retry(batch: Int)                   // have a stuck batch's command run again
  | launch(batch: Int, Press)           // only for this program's own use: become a batch's command
  | status                              // list the loads that aren't settled

data Init {
  capacity: Kilograms,  // the most that a batch may weigh
  full_at: Kilograms?,  // the least that fills a batch (default: 90% of the capacity)
} where (full_at else capacity) <= capacity, "--full-at is above --capacity"

data Post {
  grower: Name,
  kg: Kilograms,  // the load's weight
  variety: Name,
  organic: Bool,
  by: Moment?,         // the latest pressing time, such as 2027-01-07T16:30:00+01:00
  within: Duration?,   // or the same from now, such as 4h
  press: cli.Setting,  // the batch command
} where (by is none) != (within is none), "give either --by or --within"

data Press {
  press: cli.Setting,  // the batch command
}

Olives is cli.Cli { mill as "FOLDER", action as "COMMAND" }
Init is cli.Cli { capacity as "--capacity KG", full_at as "--full-at KG" }

Press is cli.Cli { press as "--press PROGRAM" }

Post is cli.Cli {
  grower as "--grower NAME"
  kg as "--kg KG"
  variety as "--variety NAME"
  press as "--press PROGRAM"
}

const exit_withdrawn: u8 = 3
const exit_not_run: u8 = 127  // A shell uses the same code.

// These two could lose loads, so each is called from one place.
claim never uses Board.new except [Mill.create]
claim never uses Board.drop_settled except [Mill.file_outcomes]

// So the claims on `run` cover every use of these.
claim never uses Board.retry except [run]
claim never uses Board.record except [run]
claim never uses Board.withdraw except [run]

// So a batch's command is only marked as started by a launcher, and its oil is only what it
// printed.
claim never uses Board.start except [press.mark_started]
claim never uses Board.conclude except [press.Output.conclude]

fn Init.sizes(self) -> Sizes {
  nine_tenths = Thousandths.units((@capacity.units * 9).ceil_div(10))
  Sizes { capacity: @capacity, full_at: @full_at else nine_tenths }
}

fn Post.load(self, ticket: Ticket, now: Moment) -> Load {
  kind = Kind { variety: unicode.name_key(@variety), is_organic: @organic }
  deadline = @by else (now + (@within else panic("a post has --by or --within")))
  Load { ticket, grower: @grower, weight: @kg, kind, deadline }
}

// Any waiter may have to run the batch command, so one that couldn't is turned away at the start.
fn check_runnable(program: Setting) {
  press.check_exists(program) catch e { fail error.other("can't run {program}: {e}") }
}

fn print_outcome(station: Waiter) -> u8 {
  match station.wait() {
    :pressed(receipt) => io.write_stdout("{receipt.printed()}\n")
    :withdrawn(load) => return io.report(exit_withdrawn, "olives: {load.ticket} was withdrawn")
  }

  0
}

fn run(folder: Mill, action: Action) -> u8 {
  // Only the miller has a batch pressed again or gives its oil, and only a grower takes a load
  // back.
  claim before Board.retry(_, number) { action is :retry(asked) and asked == number }
  claim before Board.record(_, number, oil) {
    action is :record(asked, litres) and asked == number and litres == oil
  }

  claim before Board.withdraw(_, ticket) { action is :withdraw(asked) and asked == ticket }

  match action {
    :init(options) => folder.create(options.sizes())
    :post(ticket, options) => {
      check_runnable(options.press.setting())
      station = Waiter { folder, ticket, program: options.press.setting() }
      now = Clock.now()
      station.post(options.load(ticket, now), now)
      return print_outcome(station)
    }
    :wait(ticket, options) => {
      check_runnable(options.press.setting())
      return print_outcome(Waiter { folder, ticket, program: options.press.setting() })
    }
    :withdraw(ticket) => {
      folder.withdraw(ticket)
      io.write_stdout("{ticket} is withdrawn\n")
    }
    :record(batch, litres) => miller.record(folder, batch, litres)
    :retry(batch) => miller.retry(folder, batch)
    :launch(batch, options) => {
      reason = press.launch(folder, batch, options.press.setting())
      return io.report(exit_not_run, "olives: can't run {options.press.text()}: {reason}")
    }
    :status => {
      local = zone.local(system.time_zone())
      io.write_stdout(status.describe(folder.read(), Clock.now(), local))
    }
  }

  0
}

fn main() -> u8 {
  options = cli.read<Olives>("olives") catch e { return cli.report(e) }
  run(Mill(options.mill.path()), options.action) catch e { io.report(1, "olives: {e}") }
}
