import ./samples { hour, load, picholine }

const organic = Kind { ..picholine, is_organic: true }
const haouzia = Kind { ..picholine, variety: "haouzia" }

// Returns a board on which these loads are all still waiting.
fn board_with(waiting: [Load]) -> Board {
  var board = Board.new(Sizes { capacity: 1000, full_at: 900 })
  for each in waiting { expect board.post(each, hour(0)) is none }
  board
}

fn Board.tickets_in(self, number: Int) -> Text {
  @loads_in(number).map(each => Text(each.ticket)).join(" ")
}

test "the load that fills a batch claims it" {
  var board = board_with([load("a", 600), load("b", 500), load("c", 299.999)])
  expect board.post(load("d", 450), hour(0)) == 1
  expect board.tickets_in(1) == "b d"
}

test "a batch is full at either end of its range, and a load may fill one alone" {
  expect board_with([load("a", 600)]).copy_post(load("b", each(300, 400))) == 1
  expect board_with([load("a", 600)]).copy_post(load("b", each(299.999, 400.001))) is none
  expect board_with([]).copy_post(load("a", 1000)) == 1
}

fn Board.copy_post(take self, newcomer: Load) -> Int? { @post(newcomer, hour(0)) }

test "the earlier deadline gets the place, and then the earlier post" {
  var board = board_with([load("a", 600, 9), load("b", 600, 5), load("c", 600, 5)])
  expect board.post(load("d", 400), hour(0)) == 1 and board.tickets_in(1) == "b d"
}

test "organic fruit and other varieties aren't taken, even at a deadline" {
  var board =
    board_with([load("a", 500, 1, organic), load("b", 500, 1, haouzia), load("c", 500, 2)])
  expect board.claim_if_due("c", hour(1)) is none
  expect board.claim_if_due("c", hour(2)) == 1 and board.tickets_in(1) == "c"
}

test "a deadline takes along what fits, the most urgent first" {
  var board = board_with([load("a", 550, 9), load("b", 600, 8), load("c", 200, 2)])
  expect board.claim_if_due("c", hour(2) - 1us) is none
  expect board.claim_if_due("c", hour(2)) == 1 and board.tickets_in(1) == "b c"
  expect board.claim_if_due(each("a", "b", "c"), hour(3)) is none
}

test "another load's deadline counts if the two fit together" {
  var board = board_with([load("a", 600, 1), load("b", 600), load("c", 100)])
  expect board.claim_if_due("b", hour(1)) is none
  expect board.claim_if_due("c", hour(1)) == 1 and board.tickets_in(1) == "a c"
}

test "a load can be withdrawn until it's claimed" {
  var board = board_with([load("a", 600)])
  board.withdraw("a")
  expect board.post(load("b", 400), hour(0)) is none
  expect board.claim_if_due("b", hour(10)) == 1 and board.tickets_in(1) == "b"
  expect board.withdraw("b") fails :already_claimed("b", batch: 1)
  expect board.withdraw("c") fails :unknown_ticket("c")
}

test "a post is refused for a used ticket, too much fruit or a past deadline" {
  var board = board_with([load("a", 600)])
  expect board.post(load("a", 100), hour(0)) fails :ticket_taken(_)
  expect board.post(load("b", 1000.001), hour(0)) fails :too_heavy(_)
  expect board.post(load("b", 100, 1), hour(2)) fails :deadline_passed(_)
}

test "a batch starts once, and its first conclusion stands" {
  var board = board_with([load("a", 600)])
  expect board.start(1) fails :unknown_batch(1)
  expect board.post(load("b", 400), hour(0)) == 1
  board.conclude(1, 5)  // Nothing can report on a batch that hasn't started.
  board.start(1)
  expect board.start(1) fails :already_started(batch: 1)
  board.conclude(1, none)
  board.conclude(1, 180)
  expect board.open_stage(1) == :stuck and board.outcomes().is_empty()
}

test "the miller can't retry a started batch, or change oil that's still on the board" {
  var board = board_with([load("a", 600)])
  expect board.post(load("b", 400), hour(0)) == 1
  board.start(1)
  expect board.retry(1) fails :already_started(batch: 1)
  board.conclude(1, 180)
  expect board.retry(1) fails :already_recorded(batch: 1)
  expect board.record(1, 99) fails :already_recorded(batch: 1)
}

test "settled loads leave the board with their outcomes, and the others stay" {
  var board = board_with([load("a", 600), load("b", 700), load("c", 800)])
  board.withdraw("c")
  expect board.post(load("d", 400), hour(0)) == 1
  board.start(1)
  board.conclude(1, 180)
  expect board.outcomes().map(outcome => Text(outcome.load().ticket)) == ["c", "a", "d"]
  expect board.outcomes()[1] is :pressed(receipt) and receipt.share == 108

  board.drop_settled()
  expect board.entries.keys() == ["b"] and board.batches.is_empty()
  expect board.open_stage(1) fails :already_recorded(batch: 1)
  expect board.post(load("e", 300), hour(0)) == 2
}

type Digit = Int where 0 <= it <= 9
type Step = post(hundreds: Digit, hours: Digit, is_organic: Bool) | withdraw(Digit) | next_hour
type Day = List<Step> where it.size <= 30

// Whether some of these loads, with `grams` more, would make a full batch.
fn can_fill(waiting: [Load], grams: Int) -> Bool {
  if grams >= 900_000 { return grams <= 1_000_000 }
  first = waiting.first() else return false
  can_fill(waiting[1..], grams + first.weight.units) or can_fill(waiting[1..], grams)
}

test "through any day, no load waits needlessly and none is pressed early" (day: Day) {
  var board = board_with([]), now = 0
  for index, step in day {
    match step {
      :post(hundreds, hours, is_organic) => {
        weight = Kilograms(loads.Thousandths(hundreds * 100 + 50))
        newcomer = load("{index}", weight, now + hours, Kind { ..picholine, is_organic })
        if board.post(newcomer, hour(now)) is some(number) {
          expect board.loads_in(number).has(newcomer)
          expect 900 <= board.loads_in(number).sum(each => loads.Thousandths(each.weight)) <= 1000
        }
      }
      :withdraw(earlier) => board.withdraw("{earlier}") catch _ {}
      :next_hour => now += 1
    }

    for ticket in board.entries.keys() {
      number = board.claim_if_due(ticket, hour(now)) else continue
      expect board.loads_in(number).any(each => each.ticket == ticket)
      expect board.loads_in(number).any(each => each.deadline <= hour(now))
    }

    waiting =
      board.entries.values().filter(entry => entry.place is :waiting).map(entry => entry.load)
    expect waiting.all(each => each.deadline > hour(now))
    for kind in [picholine, organic] {
      expect not can_fill(waiting.filter(each => each.kind == kind), 0)
    }
  }
}
