// Loads for the other tests.
import ./loads { Kilograms, Kind, Load, Ticket }

pub const picholine = Kind { variety: "picholine", is_organic: false }

pub fn hour(count: Int) -> Moment { Moment.epoch() + 1h * count }

pub fn load(ticket: Ticket, weight: Kilograms, due: Int = 10, kind: Kind = picholine) -> Load {
  Load { ticket, grower: "Amina", weight, kind, deadline: hour(due) }
}
