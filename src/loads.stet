// What a weighing station says about a delivery.
import json { Json }

// These limits are far above any mill's, and keep a weight times an amount of oil within an Int.
pub type Thousandths = Decimal(3)
pub type Kilograms = Thousandths where 0 < it <= 1_000_000, "has to be from 0.001 to 1000000"
pub type Litres = Thousandths where 0 <= it <= 1_000_000, "has to be from 0 to 1000000"

// The station's own name for a load. It becomes part of a file's name.
pub type Ticket = Text
  where is_ticket(it),
    "has to be 1 to 64 letters, digits, dashes or underscores, and can't begin with a dash"

// It's printed on receipts, and is a column of the batch command's input.
pub type Name = Text where is_name(it), "can't be blank or have control characters"

// Loads are compatible if they're of the same kind.
pub data Kind { variety: Name, is_organic: Bool }

pub data Load { ticket: Ticket, grower: Name, weight: Kilograms, kind: Kind, deadline: Moment }
pub Kind is Json
pub Load is Json

fn is_ticket(text: Str) -> Bool {
  1 <= text.size <= 64
    and not text.starts_with("-")
    and text.bytes.all(byte => byte.is_letter() or byte.is_digit() or byte is '-' | '_')
}

fn is_name(text: Str) -> Bool {
  text.chars.any(char => not char.is_space())
    and text.chars.all(char => not char.is_unsafe_to_print())
}

pub Kind is Shown {
  fn text(self) -> Text {
    if @is_organic { "{@variety}, organic" } else { "{@variety}, not organic" }
  }
}

// Whether two posts describe one delivery. A deadline may be counted from the time of the post, so
// it can differ when a station repeats itself.
pub fn Load.is_same_delivery(self, other: Load) -> Bool {
  claim result
    == (@ticket == other.ticket
      and @grower == other.grower
      and @weight == other.weight
      and @kind == other.kind)

  self == Load { ..other, deadline: @deadline }
}
