// The loads that a mill is dealing with, and the batches that they're in. Nothing here touches a
// file or reads the clock.
import json { Json }
import ./filling
import ./loads { Kilograms, Kind, Litres, Load, Ticket }
import ./receipts { Outcome }

pub data Sizes { capacity: Kilograms, full_at: Kilograms } where full_at <= capacity

// A load has exactly one of these, so it can't be in two batches, or in one and withdrawn.
pub type Place = waiting | withdrawn | batch(Int)

pub data Entry { load: Load, place: Place }

pub type Stage =
  | claimed          // Its command hasn't been started.
  | started          // Its command may be running, or may have ended unnoticed.
  | stuck            // Its command ended with no report, so the miller has to decide.
  | pressed(Litres)  // Its oil is recorded.

pub data Batch { kind: Kind, stage: Stage, starts: Size = 0 }

pub type Board {
  pub readonly sizes: Sizes,
  pub readonly entries: Map<Ticket, Entry> = Map(),
  pub readonly batches: Map<Int, Batch> = Map(),
  pub readonly last_batch: Size = 0,
}
  claim every ticket, entry in @entries { entry.load.ticket == ticket }
  claim every number, _ in @batches { 1 <= number <= @last_batch }

  // Any load can be pressed, if only by itself.
  claim every _, entry in @entries { entry.load.weight <= @sizes.capacity }

  // A batch holds one kind of fruit.
  claim every _, entry in @entries {
    if entry.place is :batch(number) { @batches.get(number)?.kind == entry.load.kind }
  }

  // No batch is empty or over capacity.
  // allow(slow-guard): the board only keeps unsettled batches, and there are few of those.
  claim every number, _ in @batches {
    0 < @entries.map((_, entry) => entry.grams_in(number)).sum() <= @sizes.capacity.units
  }

  claim every method except [drop_settled] { keeps_places(old self, self) }
  claim every method except [drop_settled, retry] { keeps_progress(old self, self) }

  // No load is withdrawn, and no oil is recorded, as a side effect of something else.
  claim every method except [withdraw] {
    every ticket, entry in @entries {
      if entry.place is :withdrawn { (old @entries).get(ticket) == entry }
    }
  }

  claim every method except [conclude, record] {
    every number, batch in @batches {
      if batch.stage is :pressed(_) { (old @batches).get(number) == batch }
    }
  }

  // A batch only comes from a post or a deadline.
  claim every method except [post, claim_if_due, claim_batch] { @last_batch == old @last_batch }

pub Board is Json { is_saved = true }

// No load is lost or altered, only one that's waiting can move, and none joins an earlier batch.
spec fn keeps_places(was: Board, now: Board) -> Bool {
  (every ticket, entry in was.entries {
    now.entries.get(ticket) is some(later)
      and later.load == entry.load
      and (entry.place is :waiting or later.place == entry.place)
  })
    and every ticket, later in now.entries {
      if later.place is :batch(number) {
        number > was.last_batch or was.entries.get(ticket) == later
      }
    }
}

// No batch goes back to where its command could be started, and recorded oil doesn't change.
spec fn keeps_progress(was: Board, now: Board) -> Bool {
  was.last_batch <= now.last_batch and every number, batch in was.batches {
    now.batches.get(number) is some(later)
      and (if later.stage is :claimed or batch.stage is :pressed(_) { later.stage == batch.stage })
  }
}

spec fn keeps_other_batches(was: Board, now: Board, number: Int) -> Bool {
  identical(now.entries, was.entries) and every other: Int {
    other == number or now.batches.get(other) == was.batches.get(other)
  }
}

// Whether `other` is another waiting load, which could be in a batch with this one.
spec fn Board.could_join(self, load: Load, other: Entry) -> Bool {
  other.place is :waiting
    and other.load.ticket != load.ticket
    and other.load.kind == load.kind
    and other.load.weight.units + load.weight.units <= @sizes.capacity.units
}

fn Entry.grams_in(self, number: Int) -> Int {
  if @place == :batch(number) { @load.weight.units } else { 0 }
}

spec fn Board.grams_in(self, number: Int) -> Int {
  @entries.map((_, entry) => entry.grams_in(number)).sum()
}

pub type Refusal =
  | unknown_ticket(Ticket)
  | ticket_taken(Ticket)
  | too_heavy(capacity: Kilograms)
  | deadline_passed(Moment)
  | already_claimed(Ticket, batch: Int)
  | unknown_batch(Int)
  | already_started(batch: Int)
  | already_recorded(batch: Int)

pub Refusal is Shown {
  fn text(self) -> LogLine {
    match self {
      :unknown_ticket(ticket) => "no load has the ticket {ticket}"
      :ticket_taken(ticket) => "another load has the ticket {ticket}"
      :too_heavy(capacity) => "a batch holds at most {capacity} kg, so post this as smaller loads"
      :deadline_passed(deadline) => "the deadline, {deadline}, has passed"
      :already_claimed(ticket, batch) =>
        "it's too late to withdraw {ticket}, which is in batch {batch}"
      :unknown_batch(batch) => "there's no batch {batch}"
      :already_started(batch) => "the command for batch {batch} has already been started"
      :already_recorded(batch) => "the oil of batch {batch} has already been recorded"
    }
  }
}

pub fn Board.new(sizes: Sizes) -> Board { Board { sizes } }

// Returns a batch's loads, in the order that they were posted.
pub fn Board.loads_in(self, number: Int) -> List<Load> {
  claim result.sum(load => load.weight.units) == @grams_in(number)

  // What goes to the press never overflows it, and never has organic fruit with other fruit.
  claim result.sum(load => load.weight.units) <= @sizes.capacity.units
  claim every a in result {
    every b in result { a.kind == b.kind }
  }

  // It has each load that was put in this batch, and no other.
  claim every load in result {
    @entries.get(load.ticket) == Entry { load, place: :batch(number) }
  }

  claim every _, entry in @entries {
    if entry.place == :batch(number) { result.has(entry.load) }
  }

  claim every ticket, entry in @entries {
    result.count(load => load.ticket == ticket) == if entry.place == :batch(number) { 1 } else { 0 }
  }

  @entries.values().filter(entry => entry.place == :batch(number)).map(entry => entry.load)
}

// Adds a load. If that fills a batch, this claims the batch and returns its number. So the loads
// that are left waiting never fill one among themselves, and only a post has to search.
pub fn Board.post(edit self, load: Load, now: Moment) -> Int? {
  claim fails
    == old (@entries.has(load.ticket) or load.weight > @sizes.capacity or load.deadline < now)
  claim if succeeds { @entries.get(load.ticket)?.load == load }
  claim if succeeds {
    @entries.get(load.ticket)?.place
      == if result is some(number) { :batch(number) } else { :waiting }
  }

  claim if succeeds and result is some(number) {
    number == @last_batch == old @last_batch + 1
  } else {
    @last_batch == old @last_batch
  }

  // A batch that it claims is full. If it claims none, no choice of waiting loads would fill one
  // with this load.
  claim if succeeds and result is some(number) { @grams_in(number) >= @sizes.full_at.units }
  claim if succeeds and result is none {
    every picked: Set<Ticket> {
      not @sizes.full_at.units
        <= load.weight.units + @grams_picked(load, picked)
        <= @sizes.capacity.units
    }
  }

  if @entries.has(load.ticket) { fail Refusal.ticket_taken(load.ticket) }
  if load.weight > @sizes.capacity { fail Refusal.too_heavy(@sizes.capacity) }
  if load.deadline < now { fail Refusal.deadline_passed(load.deadline) }
  @entries[load.ticket] = Entry { load, place: :waiting }

  partners = @partners_of(load)
  goal = filling.Span {
    low: @sizes.full_at.units - load.weight.units,
    high: @sizes.capacity.units - load.weight.units,
  }

  weights = partners.map(partner => partner.weight.units)
  prove every picked: Set<Ticket> {
    if goal.low <= @grams_picked(load, picked) <= goal.high { filling.can_reach(weights, 0, goal) }
  } by {
    any_pick_is_tried(partners, picked, 0, goal)
  }

  chosen = try filling.choose(weights, goal)
  joining = chosen.map(position => partners[position])
  prove joining.sum(partner => partner.weight.units) == filling.total_of(chosen, weights)
  @claim_batch(load, joining)
}

// The weight of those picked loads that could join this one.
spec fn Board.grams_picked(self, load: Load, picked: Set<Ticket>) -> Int {
  @entries.values()
    .sum(other => if @could_join(load, other) { grams_if_picked(other.load, picked) } else { 0 })
}

spec fn grams_if_picked(load: Load, picked: Set<Ticket>) -> Int {
  if picked.has(load.ticket) { load.weight.units } else { 0 }
}

proof fn any_pick_is_tried(partners: [Load], picked: Set<Ticket>, total: Int, goal: filling.Span) {
  claim if goal.low <= total + partners.sum(each => grams_if_picked(each, picked)) <= goal.high {
    filling.can_reach(partners.map(each => each.weight.units), total, goal)
  }

  if partners.size > 0 {
    any_pick_is_tried(partners[1..], picked, total + grams_if_picked(partners[0], picked), goal)
  }
}

// Returns when a waiting load has to be claimed, full batch or not. That's the first deadline among
// it and the loads that it could share a batch with, whose own stations may be down.
pub fn Board.due_at(self, load: Load) -> Moment {
  claim result <= load.deadline
  claim every _, other in @entries {
    if @could_join(load, other) { result <= other.load.deadline }
  }

  claim result == load.deadline
    or any _, other in @entries { @could_join(load, other) and result == other.load.deadline }

  if @partners_of(load).first() is some(first) {
    min(first.deadline, load.deadline)
  } else {
    load.deadline
  }
}

// If this load is waiting and due, claims a batch of it and whatever else fits, and returns the
// batch's number.
pub fn Board.claim_if_due(edit self, ticket: Ticket, now: Moment) -> Int? {
  claim (result is not none)
    == old (@entries.get(ticket) is some(own)
      and own.place is :waiting
      and @due_at(own.load) <= now)
  claim if result is some(number) {
    number == @last_batch == old @last_batch + 1
  } else {
    identical(self, old self)
  }

  claim if result is some(number) {
    @entries.get(ticket)?.place == :batch(number) and @batches.get(number)?.stage == :claimed
  }

  // No load is left waiting after its deadline by its own station.
  claim if @entries.get(ticket) is some(own) and own.place is :waiting { now < own.load.deadline }

  // No batch goes to the press early, or with room for a load that's left waiting.
  claim if result is some(number) {
    any _, entry in @entries { entry.place == :batch(number) and entry.load.deadline <= now }
  }

  claim if result is some(number) {
    every _, entry in @entries {
      if entry.place is :waiting and entry.load.kind == @batches[number].kind {
        @grams_in(number) + entry.load.weight.units > @sizes.capacity.units
      }
    }
  }

  Entry { load, place } = copy try @entries.get(ticket)
  if place is not :waiting or now < @due_at(load) { return none }
  partners = @partners_of(load)
  number = @claim_batch(load, partners)

  // A load that's left is a partner that didn't fit, or is too heavy even with this one alone.
  prove every other, entry in @entries {
    if entry.place is :waiting and entry.load.kind == load.kind {
      @is_in_or_too_heavy(entry.load, number)
    }
  } by {
    prove (old @entries).get(other) == entry
  }

  number
}

pub fn Board.withdraw(edit self, ticket: Ticket) {
  claim succeeds == old (@entries.get(ticket)?.place is some(:waiting | :withdrawn))
  claim if succeeds { @entries.get(ticket)?.place == :withdrawn }
  claim every other: Ticket {
    other == ticket or @entries.get(other) == (old @entries).get(other)
  }

  edit entry = @entries.get(ticket) else fail Refusal.unknown_ticket(ticket)
  if entry.place is :batch(number) { fail Refusal.already_claimed(ticket, batch: number) }
  entry.place = :withdrawn
}

// Fails unless there has been a batch with this number.
pub fn Board.check_batch(self, number: Int) {
  if not 1 <= number <= @last_batch { fail Refusal.unknown_batch(number) }
}

// Returns the stage of a batch whose oil hasn't been recorded yet.
fn Board.open_stage(self, number: Int) -> Stage {
  @check_batch(number)
  stage = @batches.get(number)?.stage else fail Refusal.already_recorded(batch: number)
  if stage is :pressed(_) { fail Refusal.already_recorded(batch: number) }
  stage
}

// Notes that a batch's command is about to run.
pub fn Board.start(edit self, number: Int) {
  claim succeeds == old (@batches.get(number)?.stage == :claimed)
  claim if succeeds { @batches.get(number)?.stage == :started }
  claim if succeeds { @batches[number].starts == (old @batches)[number].starts + 1 }
  claim keeps_other_batches(old self, self, number)

  if @open_stage(number) is not :claimed { fail Refusal.already_started(batch: number) }
  @batches[number].stage = :started
  @batches[number].starts += 1
}

// Notes that a started batch's command has ended, with the oil that it reported, if any.
pub fn Board.conclude(edit self, number: Int, reported: Litres?) {
  claim keeps_other_batches(old self, self, number)
  claim if old (@batches.get(number)?.stage == :started) {
    match reported {
      some(oil) => @batches.get(number)?.stage == :pressed(oil)
      none => @batches.get(number)?.stage == :stuck
    }
  } else {
    @batches.get(number) == (old @batches).get(number)
  }

  if edit @batches.get(number) is some(batch) and batch.stage is :started {
    batch.stage = if reported is some(oil) { :pressed(oil) } else { :stuck }
  }
}

// Records the miller's own figure for a batch whose command isn't running.
pub fn Board.record(edit self, number: Int, oil: Litres) {
  claim succeeds == old (@batches.get(number)?.stage is some(:claimed | :started | :stuck))
  claim if succeeds { @batches.get(number)?.stage == :pressed(oil) }
  claim keeps_other_batches(old self, self, number)

  _ = @open_stage(number)
  @batches[number].stage = :pressed(oil)
}

// Lets a stuck batch's command be started again, for the same loads.
pub fn Board.retry(edit self, number: Int) {
  claim succeeds == old (@batches.get(number)?.stage is some(:claimed | :stuck))
  claim if succeeds { @batches.get(number)?.stage == :claimed }
  claim @last_batch == old @last_batch
  claim every other, batch in old @batches {
    @batches.get(other) == batch or (other == number and batch.stage is :stuck)
  }

  if @open_stage(number) is :started { fail Refusal.already_started(batch: number) }
  @batches[number].stage = :claimed
}

pub fn Board.is_settled(self, entry: Entry) -> Bool {
  claim result
    == (entry.place is :withdrawn or any number, batch in @batches {
      entry.place == :batch(number) and batch.stage is :pressed(_)
    })

  match entry.place {
    :waiting => false
    :withdrawn => true
    :batch(number) => @batches.get(number)?.stage is some(:pressed(_))
  }
}

// Returns what became of each settled load.
pub fn Board.outcomes(self) -> List<Outcome> {
  claim every outcome in result { @bears_out(outcome) }

  // A settled load has exactly one, and any other has none.
  claim every ticket, entry in @entries { count_for(result, ticket) == Int(@is_settled(entry)) }

  // A batch's shares add up exactly to the oil that was recorded for it.
  claim every number, batch in @batches {
    if batch.stage is :pressed(oil) { shared_out(result, number) == oil.units }
  }

  var outcomes = List<Outcome>()
  for _, entry in @entries {
    invariant every outcome in outcomes { outcome is :withdrawn(_) and @bears_out(outcome) }
    invariant every ticket, each in @entries {
      count_for(outcomes, ticket) == Int(each.place is :withdrawn and not _rest.has(ticket))
    }

    if entry.place is :withdrawn { outcomes.push(:withdrawn(entry.load)) }
  }

  for number, batch in @batches {
    invariant every outcome in outcomes { @bears_out(outcome) }
    invariant every ticket, each in @entries {
      count_for(outcomes, ticket)
        == Int(@is_settled(each) and not (each.place is :batch(other) and _rest.has(other)))
    }

    invariant every other, each in @batches {
      shared_out(outcomes, other)
        == if each.stage is :pressed(oil) and not _rest.has(other) { oil.units } else { 0 }
    }

    if batch.stage is :pressed(oil) { outcomes.append(@receipts_for(number, oil)) }
  }

  outcomes
}

fn Board.receipts_for(self, number: Int, oil: Litres) -> List<Outcome> {
  proved require @batches.get(number)?.stage == :pressed(oil)
  claim every outcome in result { @bears_out(outcome) }
  claim every ticket, entry in @entries {
    count_for(result, ticket) == Int(entry.place == :batch(number))
  }

  claim every other: Int {
    shared_out(result, other) == if other == number { oil.units } else { 0 }
  }

  pressed = @loads_in(number)
  shares = receipts.share_out(number, pressed, oil)
  shares.map(receipt => Outcome.pressed(receipt))
}

// All that an outcome says is so on the board: the load, its batch, and that batch's weight and
// oil.
spec fn Board.bears_out(self, outcome: Outcome) -> Bool {
  match outcome {
    :withdrawn(load) => @entries.get(load.ticket) == Entry { load, place: :withdrawn }
    :pressed(receipt) => @entries.get(receipt.load.ticket)
        == Entry { load: receipt.load, place: :batch(receipt.batch) }
      and @batches.get(receipt.batch)?.stage == :pressed(receipt.batch_oil)
      and receipt.batch_weight.units == @grams_in(receipt.batch)
      and receipt.is_fair()
  }
}

spec fn count_for(outcomes: [Outcome], ticket: Ticket) -> Int {
  outcomes.count(outcome => match outcome {
    :pressed(receipt) => receipt.load.ticket == ticket
    :withdrawn(load) => load.ticket == ticket
  })
}

spec fn shared_out(outcomes: [Outcome], number: Int) -> Int {
  outcomes.sum(outcome => match outcome {
    :pressed(receipt) if receipt.batch == number => receipt.share.units
    else => 0
  })
}

// Forgets the settled loads and their batches, so that the board stays small. Save their outcomes
// first.
pub fn Board.drop_settled(edit self) {
  claim @last_batch == old @last_batch
  claim every ticket: Ticket {
    @entries.get(ticket)
      == old (if @entries.get(ticket) is some(entry) and not @is_settled(entry) {
        some(entry)
      } else {
        none
      })
  }

  claim every number, batch in @batches { (old @batches).get(number) == batch }

  // Nobody's load is forgotten while it's waiting, or before its batch's oil is recorded.
  claim every ticket, entry in old @entries {
    @entries.get(ticket) == entry
      or entry.place is :withdrawn
      or (entry.place is :batch(number) and (old @batches).get(number)?.stage is some(:pressed(_)))
  }

  was = copy self
  @entries.retain((_, entry) => not was.is_settled(entry))
  @batches.retain((_, batch) => batch.stage is not :pressed(_))
}

// Returns the waiting loads that could each share a batch with this one, the most urgent first.
fn Board.partners_of(self, load: Load) -> List<Load> {
  claim every other in result { @has_partner(load, other) }
  claim every _, entry in @entries {
    if @could_join(load, entry) { result.has(entry.load) }
  }

  claim every other in result { result[0].deadline <= other.deadline }
  claim has_no_repeats(result)
  claim every picked: Set<Ticket> {
    result.sum(other => grams_if_picked(other, picked)) == @grams_picked(load, picked)
  }

  room = @sizes.capacity.units - load.weight.units
  @entries.values()
    .filter(
      other => other.place is :waiting
        and other.load.ticket != load.ticket
        and other.load.kind == load.kind
        and other.load.weight.units <= room
    )
    .map(other => other.load)
    .sorted_by(other => other.deadline)
}

// Makes a batch of `own`, and of each of its partners, in turn, that still fits.
fn Board.claim_batch(edit self, own: Load, partners: [Load]) -> Int {
  proved require @entries.get(own.ticket) == Entry { load: own, place: :waiting }
  proved require every partner in partners { @has_partner(own, partner) }
  proved require has_no_repeats(partners)
  spec offered = own.weight.units + partners.sum(partner => partner.weight.units)
  claim result == @last_batch == old @last_batch + 1
  claim @grams_in(result) >= own.weight.units
  claim if offered <= @sizes.capacity.units { @grams_in(result) == offered }
  claim @batches.get(result) == Batch { kind: own.kind, stage: :claimed }
  claim @entries.get(own.ticket)?.place == :batch(result)
  claim partners.is_empty() or @entries.get(partners[0].ticket)?.place == :batch(result)
  claim every partner in partners { @is_in_or_too_heavy(partner, result) }

  @last_batch += 1
  number = @last_batch
  @batches[number] = Batch { kind: own.kind, stage: :claimed }
  @entries[own.ticket].place = :batch(number)

  var grams = own.weight.units
  for at, partner in partners {
    invariant @grams_in(number) == grams and own.weight.units <= grams <= @sizes.capacity.units
    invariant every earlier, _ in old @batches {
      @grams_in(earlier) == (old self).grams_in(earlier)
    }

    invariant @entries.get(own.ticket)?.place == :batch(number)
    invariant if at == 0 {
      grams == own.weight.units
    } else {
      @entries.get(partners[0].ticket)?.place == :batch(number)
    }

    invariant every each in partners {
      @entries.get(each.ticket) is some(entry)
        and entry.load == each
        and (entry.place is :waiting or entry.place == :batch(number))
    }

    invariant every i in at..partners.size { @entries.get(partners[i].ticket)?.place == :waiting }
    invariant if offered <= @sizes.capacity.units {
      grams + partners[at..].sum(each => each.weight.units) == offered
    }

    invariant every each in partners[..at] { @is_in_or_too_heavy(each, number) }

    edit entry = @entries.get(partner.ticket) else panic("the partners are from this board")
    if entry.place is :waiting and grams + partner.weight.units <= @sizes.capacity.units {
      entry.place = :batch(number)
      grams += partner.weight.units
    }
  }

  number
}

spec fn Board.has_partner(self, own: Load, partner: Load) -> Bool {
  @entries.get(partner.ticket) is some(entry) and entry.load == partner and @could_join(own, entry)
}

spec fn Board.is_in_or_too_heavy(self, load: Load, number: Int) -> Bool {
  @entries.get(load.ticket)?.place == :batch(number)
    or @grams_in(number) + load.weight.units > @sizes.capacity.units
}

spec fn has_no_repeats(some_loads: [Load]) -> Bool {
  every i, load in some_loads {
    every j in 0..i { some_loads[j].ticket != load.ticket }
  }
}
