// A model of one supply, run by hand from NOTES.md: a box has a card for each pack to buy, and
// packs are handled one at a time. It shares no code with shelf.stet or replay.stet.
import ./replay { Verdict }
import ./shelf { Stock }

pub type Few = Int where 1 <= it <= 4
pub type Counted = Int where 0 <= it <= 5

pub type Move =
  | open
  | find_bare
  | order(Few)
  | cancel(Few)
  | receive(Few)
  | keep(Few)
  | follow_advice
  | correct(Counted)

// A pack that a correction finds missing gets a new spare's card, since nobody opened it.
pub type Card = opened | new_spare

pub data CardBox {
  spares: Int,
  cards: List<Card> = [],
  extra_packs: Int = 0,
  // Cards for opened packs that a cut took out, which are kept until a pack moves.
  set_aside: Int = 0,
  on_order: Int = 0,
  is_bare: Bool = false,
  was_opened_while_bare: Bool = false,
  most: Int = 0,               // The most cards for opened packs that the box has held.
  past_waits: List<Int> = [],  // How many it held, each time that some were taken out.
  has_replaced: Bool = false,
}

pub fn CardBox.allows(self, move: Move) -> Bool {
  match move {
    :open => not @is_bare or @on_order > 0
    :find_bare => not @is_bare
    :cancel(packs) | :receive(packs) => packs <= @on_order
    :order(_) | :keep(_) | :correct(_) => true
    :follow_advice => @verdict() is :too_few | :too_many and @most <= 99
  }
}

// `advised` is the advice that was followed at the time, if this move is being replayed.
pub fn CardBox.make(edit self, move: Move, advised: Int? = none) {
  were_waiting = @unreplaced()
  if move is :open | :find_bare | :receive(_) { @set_aside = 0 }
  match move {
    :open => {
      @open_a_pack()
      @was_opened_while_bare = @is_bare
    }
    :find_bare => {
      while @stock().spares_left > 0 { @open_a_pack() }
      @open_a_pack()  // for the one that was in use
      @is_bare = true
    }
    :order(packs) => @on_order += packs
    :cancel(packs) => @on_order -= packs
    :receive(packs) => {
      @extra_packs += packs
      _ = @use_extra_packs(:opened)
      _ = @use_extra_packs(:new_spare)
      @on_order -= packs
      @is_bare = false
      @was_opened_while_bare = false
      if were_waiting > 0 { @has_replaced = true }
    }
    :keep(spares) => @keep(spares)
    :follow_advice => @keep(advised else @most)
    :correct(found) => {
      while @spares + @extra_packs - @cards.size > found { @cards.push(:new_spare) }
      while @spares + @extra_packs - @cards.size < found { @extra_packs += 1 }
      _ = @use_extra_packs(:new_spare)
      @is_bare = false
      @was_opened_while_bare = false
    }
  }

  if @stock().to_order == 0 and @on_order == 0 {
    replaced = @use_extra_packs(:opened)
    @set_aside += replaced
    if move is :correct(_) { @set_aside = 0 }
  }

  if @unreplaced() < were_waiting { @past_waits.push(were_waiting) }
  @most = max(@most, @unreplaced())
}

fn CardBox.keep(edit self, spares: Int) {
  for _ in 0..@set_aside { @cards.push(:opened) }
  @extra_packs += @set_aside
  @set_aside = 0

  for _ in @spares..spares { @cards.push(:new_spare) }
  for _ in spares..@spares { @extra_packs += 1 }
  _ = @use_extra_packs(:new_spare)
  @spares = spares
}

fn CardBox.open_a_pack(edit self) {
  if @extra_packs > 0 and @unreplaced() == 0 { @extra_packs -= 1 } else { @cards.push(:opened) }
}

// Trades each extra pack for a card of this kind, and returns how many cards it took out.
fn CardBox.use_extra_packs(edit self, kind: Card) -> Int {
  cards_before = @cards.size
  while @extra_packs > 0 {
    @cards.remove(@cards.find(kind) else break)
    @extra_packs -= 1
  }

  cards_before - @cards.size
}

pub fn CardBox.unreplaced(self) -> Int { @cards.count(card => card is :opened) }

pub fn CardBox.waits(self) -> List<Int> {
  if @unreplaced() > 0 { @past_waits + [@unreplaced()] } else { @past_waits }
}

pub fn CardBox.stock(self) -> Stock {
  Stock {
    spares: @spares,
    spares_left: max(0, @spares + @extra_packs - @cards.size),
    to_order: max(0, @cards.size - @extra_packs - @on_order),
    on_order: @on_order,
    is_bare: @is_bare,
  }
}

pub fn CardBox.verdict(self) -> Verdict {
  match (@most > @spares, @has_replaced, @most == @spares) {
    (true, _, _) => :too_few
    (false, false, _) => :too_early
    (false, true, true) => :just_right
    (false, true, false) => :too_many
  }
}
