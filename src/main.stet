// The command line. README.md describes each command.
import cli
import io
import system
import zone
import ./board { Sizes }
import ./loads { Kilograms, Thousandths }
import ./mill { Mill }
import ./status

// Pools small loads of olives into batches, through a folder that the weighing stations share.
data Olives { mill: cli.File, action: Action }

type Action =
  | init(Init)  // make the shared folder
  | status      // list the loads that aren't settled

data Init {
  capacity: Kilograms,  // the most that a batch may weigh
  full_at: Kilograms?,  // the least that fills a batch (default: 90% of the capacity)
} where (full_at else capacity) <= capacity, "--full-at is above --capacity"

Olives is cli.Cli { mill as "FOLDER", action as "COMMAND" }
Init is cli.Cli { capacity as "--capacity KG", full_at as "--full-at KG" }

fn Init.sizes(self) -> Sizes {
  nine_tenths = Thousandths.units((@capacity.units * 9).ceil_div(10))
  Sizes { capacity: @capacity, full_at: @full_at else nine_tenths }
}

fn run(folder: Mill, action: Action) -> u8 {
  match action {
    :init(options) => folder.create(options.sizes())
    :status => {
      local = zone.local(system.time_zone())
      io.write_stdout(status.describe(folder.read(), Clock.now(), local))
    }
  }

  0
}

fn main() -> u8 {
  options = cli.read<Olives>("olives") catch e { return cli.report(e) }
  run(Mill(options.mill.path()), options.action) catch e { io.report(1, "olives: {e}") }
}
