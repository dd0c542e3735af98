// One supply's shelf, as it's worked out from what people report. Nobody has to count it.
// `Shelf.refusal` says which events can happen, and `Shelf.replayed` says what each one does.
import ../share/batches { most_packs }
import ../share/shelves { most_spares }

part shelf_proofs

pub type Spares = Int where 1 <= it <= most_spares, "Keep from 1 to 99 spares."
pub type Packs = Int where 1 <= it <= most_packs, "Enter from 1 to 999 packs."
pub type SparesFound = Int where 0 <= it <= 999, "Enter from 0 to 999 spares."

// How many reports, deliveries and amendments a shelf has had. An amendment is a buyer's
// correction or strike. A report carries the view that was on its reporter's screen, which tells a
// second report of one opening from a second opening. So a struck report still counts here.
pub data View { reports: Int = 0, deliveries: Int = 0, amendments: Int = 0 }

pub type Report = opened | found_bare

pub type Event =
  | reported(report: Report, seen: View)
  | ordered(Packs)
  | canceled(Packs)
  | received(Packs)
  | spares_set(Spares)
  | corrected(SparesFound)
  | struck(number: Int, left: Recount)  // `number` is the report's, in the supply's history.

// What a strike makes of the shelf. That takes the whole history, so strikes.stet works it out.
pub data Recount { short_by: Int, unreplaced: Int, let_off: Int, is_bare: Bool }
  where unreplaced >= 0 and let_off >= 0

pub fn Event.struck_number(self) -> Int? {
  if self is :struck(number, _) { number } else { none }
}

pub type Refusal = already_reported | already_bare | out_of_date | not_on_order

pub data Shelf {
  spares: Spares,  // How many there should be behind the pack in use.
  // How many packs it lacks. This is negative if it has extra ones.
  short_by: Int = 0,
  on_order: Int = 0,
  // How many opened packs are waiting to be replaced. After a cut in its spares, that can be more
  // than it lacks.
  unreplaced: Int = 0,
  // How many opened packs a cut in its spares has let off, since the last report or delivery. They
  // count again if the spares are put back.
  let_off: Int = 0,
  is_bare: Bool = false,
  view: View = View {},
}
  where on_order >= 0
    and (unreplaced == 0 or (unreplaced > 0 and (short_by > 0 or on_order > 0)))
    and let_off >= 0

pub fn Shelf.spares_left(self) -> Int { max(0, @spares - @short_by) }

// How many packs are on the buyer's list.
pub fn Shelf.to_order(self) -> Int {
  // Every pack that's lacking is listed or on order, and no more than those are listed.
  claim result >= 0 and result + @on_order >= @short_by
  claim result == 0 or result + @on_order == @short_by

  max(0, @short_by - @on_order)
}

// What the page is told about a shelf.
pub data Stock { spares: Spares, spares_left: Int, to_order: Int, on_order: Int, is_bare: Bool }

pub fn Shelf.stock(self) -> Stock {
  Stock {
    spares: @spares,
    spares_left: @spares_left(),
    to_order: @to_order(),
    on_order: @on_order,
    is_bare: @is_bare,
  }
}

pub fn Shelf.recount(self) -> Recount {
  Recount { short_by: @short_by, unreplaced: @unreplaced, let_off: @let_off, is_bare: @is_bare }
}

// Returns why the event can't happen to this shelf, or none if it can.
pub fn Shelf.refusal(self, event: Event) -> Refusal? {
  match event {
    :reported(_, seen) if seen.amendments != @view.amendments => :out_of_date
    :reported(:found_bare, _) if @is_bare => :already_bare
    // Packs that are on order may reach a bare shelf before they're marked received.
    :reported(:opened, _) if @is_bare and @on_order == 0 => :already_bare
    :reported(:opened, seen) if seen.reports < @view.reports => :already_reported
    :reported(:opened, seen) if seen.reports > @view.reports => :out_of_date
    :reported(:found_bare, seen) if seen.deliveries != @view.deliveries => :out_of_date
    :canceled(packs) | :received(packs) if packs > @on_order => :not_on_order
    else => none
  }
}

// How many packs the event says have been opened. If the shelf is bare, that's all that were
// thought to be there, including the one in use.
pub fn Shelf.opened_by(self, event: Event) -> Int {
  match event {
    :reported(:opened, _) => 1
    :reported(:found_bare, _) => @spares_left() + 1
    else => 0
  }
}

pub fn Shelf.after(self, event: Event) -> Shelf {
  require @refusal(event) is none

  @replayed(event)
}

// A saved step stands when it's replayed, though its view may count a report that's now left out.
pub fn Shelf.replayed(self, event: Event) -> Shelf {
  require @refusal(event) is not some(:not_on_order)

  match event {
    :reported(report, _) => {
      packs = @opened_by(event)
      short_by = @short_by + packs
      Shelf {
        ..self,
        short_by,
        unreplaced: if @unreplaced > 0 {
          @unreplaced + packs
        } else {
          still_lacking(packs, short_by)
        },
        let_off: 0,
        is_bare: @is_bare or report is :found_bare,
        view: View { ..@view, reports: @view.reports + 1 },
      }
    }
    :ordered(packs) => Shelf { ..self, on_order: @on_order + packs }
    :canceled(packs) => {
      on_order = @on_order - packs
      unreplaced = still_waiting(@unreplaced, @short_by, on_order)
      Shelf { ..self, on_order, unreplaced, let_off: @let_off + @unreplaced - unreplaced }
    }
    :received(packs) => Shelf {
      ..self,
      short_by: @short_by - packs,
      on_order: @on_order - packs,
      unreplaced: still_lacking(@unreplaced - packs, @short_by - packs),
      let_off: 0,
      is_bare: false,
      view: View { ..@view, deliveries: @view.deliveries + 1 },
    }
    :spares_set(spares) => {
      short_by = @short_by + spares - @spares
      opened = @unreplaced + @let_off
      unreplaced = still_waiting(opened, short_by, @on_order)
      Shelf { ..self, spares, short_by, unreplaced, let_off: opened - unreplaced }
    }
    :corrected(found) => {
      short_by = @spares - found
      Shelf {
        ..self,
        short_by,
        unreplaced: still_waiting(@unreplaced, short_by, @on_order),
        let_off: still_waiting(@let_off, short_by, @on_order),
        is_bare: false,
        view: View { ..@view, amendments: @view.amendments + 1 },
      }
    }
    :struck(_, left) => Shelf {
      ..self,
      short_by: left.short_by,
      unreplaced: still_waiting(left.unreplaced, left.short_by, @on_order),
      let_off: left.let_off,
      is_bare: left.is_bare,
      view: View { ..@view, amendments: @view.amendments + 1 },
    }
  }
}

// How many opened packs are left once extra ones have replaced all that they can.
fn still_lacking(opened: Int, short_by: Int) -> Int { max(0, min(opened, short_by)) }

// With no delivery, extra packs don't replace waiting ones until nothing is listed or on order.
fn still_waiting(opened: Int, short_by: Int, on_order: Int) -> Int {
  if short_by > 0 or on_order > 0 { opened } else { 0 }
}

// Whether it's too late for this report from this view. The store's rules and the proofs use this
// to check `refusal`, so that mustn't call it.
pub fn Shelf.has_heard(self, report: Report, seen: View) -> Bool {
  match report {
    :opened => seen.reports < @view.reports
    :found_bare =>
      (seen.deliveries, seen.amendments, false) < (@view.deliveries, @view.amendments, @is_bare)
  }
}

pub fn Shelf.has_heard_as_much_as(self, earlier: Shelf) -> Bool {
  @view.reports >= earlier.view.reports
    and (@view.deliveries, @view.amendments, @is_bare)
      >= (earlier.view.deliveries, earlier.view.amendments, earlier.is_bare)
}
