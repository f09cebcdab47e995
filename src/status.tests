import ./board { Sizes }
import ./samples { hour, load }

test "each load has a line" {
  var current = Board.new(Sizes { capacity: 1000, full_at: 900 })
  for each in [load("a", 950), load("b", 600, 1), load("c", 80.5)] {
    _ = current.post(each, hour(0))
  }

  expect describe(current, hour(2), Zone.new_utc()).lines() == [
    "A batch is 900.000 to 1000.000 kg.",
    "TICKET  GROWER       KG  OLIVES                  DEADLINE          STATE",
    "a       Amina   950.000  picholine, not organic  1970-01-01 10:00  batch 1, claimed",
    "b       Amina   600.000  picholine, not organic  1970-01-01 01:00  overdue",
    "c       Amina    80.500  picholine, not organic  1970-01-01 10:00  waiting",
  ]
}

test "a batch's loads are shown until its oil is recorded, and a withdrawn one isn't" {
  var current = Board.new(Sizes { capacity: 1000, full_at: 900 })
  for each in [load("a", 950), load("b", 600)] { _ = current.post(each, hour(0)) }
  current.withdraw("b")
  current.start(1)
  expect describe(current, hour(0), Zone.new_utc()).lines()[2..]
    == ["a       Amina   950.000  picholine, not organic  1970-01-01 10:00  batch 1, started"]

  current.conclude(1, 180)
  expect describe(current, hour(0), Zone.new_utc()).ends_with("\nNo loads are waiting.\n")
}
