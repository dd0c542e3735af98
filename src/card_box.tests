// A model of one supply, run by hand from NOTES.md: a box has a card for each pack to buy, and
// packs are handled one at a time. It shares no code with the server.
import ./replay { Verdict }
import ./shelf { Stock }

pub type Few = Int where 1 <= it <= 4
pub type Counted = Int where 0 <= it <= 5

pub type Move =
  | open
  | find_bare
  | order(Few)
  | cancel(Few)
  | receive(Few)
  | keep(Few)
  | follow_advice
  | correct(Counted)

// An opened pack's card has its report's serial number. A pack that a correction finds missing gets
// a new spare's card, since nobody opened it.
pub type Card = opened(report: Int) | new_spare

pub data CardBox {
  spares: Int,
  cards: List<Card> = [],  // The oldest is first.
  extra_packs: Int = 0,
  // Cards for opened packs that a cut took out, which are kept until a pack moves.
  set_aside: List<Card> = [],
  on_order: Int = 0,
  is_bare: Bool = false,
  was_opened_while_bare: Bool = false,
  counts: List<Int> = [],  // How many packs were waiting after each step.
  most: Int = 0,
  past_waits: List<Int> = [],  // The count, each time that it was about to fall.
  has_replaced: Bool = false,
  kept_when_bare: List<Int> = [],  // How many spares it kept, each time that it was found bare.
}

pub fn CardBox.allows(self, move: Move) -> Bool {
  match move {
    :open => not @is_bare or @on_order > 0
    :find_bare => not @is_bare
    :cancel(packs) | :receive(packs) => packs <= @on_order
    :order(_) | :keep(_) | :correct(_) => true
    :follow_advice => @verdict() is :too_few | :too_many and @most <= 99
  }
}

pub fn CardBox.make(edit self, move: Move) {
  @move_cards(move, @counts.size, @most)
  @write_down(@unreplaced(), move)
}

fn CardBox.move_cards(edit self, move: Move, serial: Int, advised: Int) {
  if move is :open | :find_bare | :receive(_) { @set_aside = [] }
  match move {
    :open => {
      @open_a_pack(serial)
      @was_opened_while_bare = @is_bare
    }
    :find_bare => {
      while @stock().spares_left > 0 { @open_a_pack(serial) }
      @open_a_pack(serial)  // for the one that was in use
      @is_bare = true
      @kept_when_bare.push(@spares)
    }
    :order(packs) => @on_order += packs
    :cancel(packs) => @on_order -= packs
    :receive(packs) => {
      @extra_packs += packs
      _ = @use_extra_packs(card => card is :opened(_))
      _ = @use_extra_packs(card => card is :new_spare)
      @on_order -= packs
      @is_bare = false
      @was_opened_while_bare = false
    }
    :keep(spares) => @keep(spares)
    :follow_advice => @keep(advised)
    :correct(found) => {
      while @spares + @extra_packs - @cards.size > found { @cards.push(:new_spare) }
      while @spares + @extra_packs - @cards.size < found { @extra_packs += 1 }
      _ = @use_extra_packs(card => card is :new_spare)
      @is_bare = false
      @was_opened_while_bare = false
    }
  }

  if @stock().to_order == 0 and @on_order == 0 {
    replaced = @use_extra_packs(card => card is :opened(_))
    @set_aside += replaced
    if move is :correct(_) { @set_aside = [] }
  }
}

fn CardBox.write_down(edit self, waiting: Int, move: Move?) {
  were_waiting = @counts.last() else 0
  if waiting < were_waiting {
    @past_waits.push(were_waiting)
    if move is some(:receive(_)) { @has_replaced = true }
  }

  @counts.push(waiting)
  @most = max(@most, waiting)
}

fn CardBox.keep(edit self, spares: Int) {
  @cards += @set_aside
  @extra_packs += @set_aside.size
  @set_aside = []

  for _ in @spares..spares { @cards.push(:new_spare) }
  for _ in spares..@spares { @extra_packs += 1 }
  _ = @use_extra_packs(card => card is :new_spare)
  @spares = spares
}

fn CardBox.open_a_pack(edit self, serial: Int) {
  if @extra_packs > 0 and @unreplaced() == 0 {
    @extra_packs -= 1
  } else {
    @cards.push(:opened(serial))
  }
}

// Trades each extra pack for the oldest card of a kind, and returns the cards that it took out.
fn CardBox.use_extra_packs(edit self, is_of_kind: fn(Card) -> Bool) -> List<Card> {
  var taken_out = List<Card>()
  while @extra_packs > 0 {
    taken_out.push(@cards.remove(@cards.find_where(is_of_kind) else break))
    @extra_packs -= 1
  }

  taken_out
}

pub fn CardBox.unreplaced(self) -> Int { @cards.count(card => card is :opened(_)) }

pub fn CardBox.waits(self) -> List<Int> {
  if @unreplaced() > 0 { @past_waits + [@unreplaced()] } else { @past_waits }
}

pub fn CardBox.stock(self) -> Stock {
  Stock {
    spares: @spares,
    spares_left: max(0, @spares + @extra_packs - @cards.size),
    to_order: max(0, @cards.size - @extra_packs - @on_order),
    on_order: @on_order,
    is_bare: @is_bare,
  }
}

pub fn CardBox.verdict(self) -> Verdict {
  match (@most > @spares, @has_replaced, @most == @spares) {
    (true, _, _) => :too_few
    (false, false, _) => :too_early(:nothing_replaced)
    (false, true, true) => :just_right
    (false, true, false) if @kept_when_bare.max() is some(kept) and kept >= @most =>
      :too_early(:found_bare(kept))
    (false, true, false) => :too_many
  }
}

// ## With reports struck out

// Each press that's taken gets a serial number, which is never used again. A strike has no move,
// and `struck` is its report's serial number. `advised` is the advice when it was pressed.
pub data Taken { serial: Int, move: Move?, struck: Int? = none, advised: Int = 0 }

pub fn is_struck(log: [Taken], serial: Int) -> Bool { log.any(it => it.struck == serial) }

// Makes the move, unless the log has struck it out.
fn CardBox.replay(edit self, taken: Taken, log: [Taken]) {
  if taken.move is some(move) and not is_struck(log, taken.serial) {
    @move_cards(move, taken.serial, taken.advised)
  }
}

// The cards that were really in the box when this was the whole log.
fn cards_after(spares: Int, log: [Taken]) -> List<Card> {
  var box = CardBox { spares }
  for taken in log { box.replay(taken, log) }
  box.cards
}

// The box as it would be without the struck reports. But no step's count is below the number of
// cards that the box really held then for reports that stand.
pub fn box_after(spares: Int, log: [Taken]) -> CardBox {
  var box = CardBox { spares }
  for done, taken in log {
    box.replay(taken, log)
    held = cards_after(spares, log[..done + 1])
    real = held.count(card => card is :opened(report) and not is_struck(log, report))
    box.write_down(max(box.unreplaced(), real), taken.move)
  }

  box
}
