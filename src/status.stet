// Shows the miller the loads that aren't settled yet.
import unicode
import zone { Zone }
import ./board { Board, Entry, Stage }

pub fn describe(current: Board, now: Moment, local: Zone) -> Text {
  heading = "A batch is {current.sizes.full_at} to {current.sizes.capacity} kg.\n"
  unsettled = current.entries.values().filter(entry => not current.is_settled(entry))
  if unsettled.is_empty() { return "{heading}No loads are waiting.\n" }

  var rows: List<List<Text>> = [["TICKET", "GROWER", "KG", "OLIVES", "DEADLINE", "STATE"]]
  for entry in unsettled {
    load = entry.load
    deadline = local.format("%Y-%m-%d %H:%M", load.deadline)
    state = state_of(entry, current, now)
    rows.push([load.ticket, load.grower, "{load.weight}", "{load.kind}", deadline, state])
  }

  heading + unicode.format_table(rows, [:left, :left, :right])
}

fn state_of(entry: Entry, current: Board, now: Moment) -> Text {
  match entry.place {
    // A load's waiter claims it at its deadline, so one that's overdue has lost its waiter.
    :waiting => if entry.load.deadline < now { "overdue" } else { "waiting" }
    :withdrawn => "withdrawn"
    :batch(number) => "batch {number}, {stage_name(current.batches[number].stage)}"
  }
}

table stage_name(stage: Stage) -> Str {
  :claimed    => "claimed"
  :started    => "started"
  :stuck      => "stuck"
  :pressed(_) => "pressed"
}
