// One supply's shelf, as it's worked out from what people report. Nobody has to count it.
import ../share/batches { most_packs }
import ../share/shelves { most_spares }

pub type Spares = Int where 1 <= it <= most_spares, "Keep from 1 to 99 spares."
pub type Packs = Int where 1 <= it <= most_packs, "Enter from 1 to 999 packs."
pub type SparesFound = Int where 0 <= it <= 999, "Enter from 0 to 999 spares."

// How many reports, deliveries and amendments a shelf has had. An amendment is a buyer's
// correction or strike. A report carries the view that was on its reporter's screen, which tells a
// second report of one opening from a second opening. So a struck report still counts here.
pub data View { reports: Int = 0, deliveries: Int = 0, amendments: Int = 0 }

pub type Report = opened | found_bare

pub type Event =
  | reported(report: Report, seen: View)
  | ordered(Packs)
  | canceled(Packs)
  | received(Packs)
  | spares_set(Spares)
  | corrected(SparesFound)
  | struck(number: Int, left: Recount)  // `number` is the report's, in the supply's history.

// What a strike makes of the shelf. That takes the whole history, so strikes.stet works it out.
pub data Recount { short_by: Int, unreplaced: Int, let_off: Int, is_bare: Bool }
  where unreplaced >= 0 and let_off >= 0

pub fn Event.struck_number(self) -> Int? {
  if self is :struck(number, _) { number } else { none }
}

pub type Refusal = already_reported | already_bare | out_of_date | not_on_order

pub data Shelf {
  spares: Spares,  // How many there should be behind the pack in use.
  // How many packs it lacks. This is negative if it has extra ones.
  short_by: Int = 0,
  on_order: Int = 0,
  // How many opened packs are waiting to be replaced. After a cut in its spares, that can be more
  // than it lacks.
  unreplaced: Int = 0,
  // How many opened packs a cut in its spares has let off, since the last report or delivery. They
  // count again if the spares are put back.
  let_off: Int = 0,
  is_bare: Bool = false,
  view: View = View {},
}
  where on_order >= 0
    and (unreplaced == 0 or (unreplaced > 0 and (short_by > 0 or on_order > 0)))
    and let_off >= 0

pub fn Shelf.spares_left(self) -> Int { max(0, @spares - @short_by) }

// How many packs are on the buyer's list.
pub fn Shelf.to_order(self) -> Int {
  // Every pack that's lacking is listed or on order, and no more than those are listed.
  claim result >= 0 and result + @on_order >= @short_by
  claim result == 0 or result + @on_order == @short_by

  max(0, @short_by - @on_order)
}

// What the page is told about a shelf.
pub data Stock { spares: Spares, spares_left: Int, to_order: Int, on_order: Int, is_bare: Bool }

pub fn Shelf.stock(self) -> Stock {
  Stock {
    spares: @spares,
    spares_left: @spares_left(),
    to_order: @to_order(),
    on_order: @on_order,
    is_bare: @is_bare,
  }
}

pub fn Shelf.recount(self) -> Recount {
  Recount { short_by: @short_by, unreplaced: @unreplaced, let_off: @let_off, is_bare: @is_bare }
}

// Returns why the event can't happen to this shelf, or none if it can.
pub fn Shelf.refusal(self, event: Event) -> Refusal? {
  match event {
    :reported(_, seen) if seen.amendments != @view.amendments => :out_of_date
    :reported(:found_bare, _) if @is_bare => :already_bare
    // Packs that are on order may reach a bare shelf before they're marked received.
    :reported(:opened, _) if @is_bare and @on_order == 0 => :already_bare
    :reported(:opened, seen) if seen.reports < @view.reports => :already_reported
    :reported(:opened, seen) if seen.reports > @view.reports => :out_of_date
    :reported(:found_bare, seen) if seen.deliveries != @view.deliveries => :out_of_date
    :canceled(packs) | :received(packs) if packs > @on_order => :not_on_order
    else => none
  }
}

// How many packs the event says have been opened. If the shelf is bare, that's all that were
// thought to be there, including the one in use.
pub fn Shelf.opened_by(self, event: Event) -> Int {
  match event {
    :reported(:opened, _) => 1
    :reported(:found_bare, _) => @spares_left() + 1
    else => 0
  }
}

pub fn Shelf.after(self, event: Event) -> Shelf {
  require @refusal(event) is none

  @replayed(event)
}

// A saved step stands when it's replayed, though its view may count a report that's now left out.
pub fn Shelf.replayed(self, event: Event) -> Shelf {
  require @refusal(event) is not some(:not_on_order)

  match event {
    :reported(report, _) => {
      packs = @opened_by(event)
      short_by = @short_by + packs
      Shelf {
        ..self,
        short_by,
        unreplaced: if @unreplaced > 0 {
          @unreplaced + packs
        } else {
          still_lacking(packs, short_by)
        },
        let_off: 0,
        is_bare: @is_bare or report is :found_bare,
        view: View { ..@view, reports: @view.reports + 1 },
      }
    }
    :ordered(packs) => Shelf { ..self, on_order: @on_order + packs }
    :canceled(packs) => {
      on_order = @on_order - packs
      unreplaced = still_waiting(@unreplaced, @short_by, on_order)
      Shelf { ..self, on_order, unreplaced, let_off: @let_off + @unreplaced - unreplaced }
    }
    :received(packs) => Shelf {
      ..self,
      short_by: @short_by - packs,
      on_order: @on_order - packs,
      unreplaced: still_lacking(@unreplaced - packs, @short_by - packs),
      let_off: 0,
      is_bare: false,
      view: View { ..@view, deliveries: @view.deliveries + 1 },
    }
    :spares_set(spares) => {
      short_by = @short_by + spares - @spares
      opened = @unreplaced + @let_off
      unreplaced = still_waiting(opened, short_by, @on_order)
      Shelf { ..self, spares, short_by, unreplaced, let_off: opened - unreplaced }
    }
    :corrected(found) => {
      short_by = @spares - found
      Shelf {
        ..self,
        short_by,
        unreplaced: still_waiting(@unreplaced, short_by, @on_order),
        let_off: still_waiting(@let_off, short_by, @on_order),
        is_bare: false,
        view: View { ..@view, amendments: @view.amendments + 1 },
      }
    }
    :struck(_, left) => Shelf {
      ..self,
      short_by: left.short_by,
      unreplaced: still_waiting(left.unreplaced, left.short_by, @on_order),
      let_off: left.let_off,
      is_bare: left.is_bare,
      view: View { ..@view, amendments: @view.amendments + 1 },
    }
  }
}

// How many opened packs are left once extra ones have replaced all that they can.
fn still_lacking(opened: Int, short_by: Int) -> Int { max(0, min(opened, short_by)) }

// With no delivery, extra packs don't replace waiting ones until nothing is listed or on order.
fn still_waiting(opened: Int, short_by: Int, on_order: Int) -> Int {
  if short_by > 0 or on_order > 0 { opened } else { 0 }
}

// Whether it's too late for this report from this view. The store's rules and the proofs use this
// to check `refusal`, so that mustn't call it.
pub fn Shelf.has_heard(self, report: Report, seen: View) -> Bool {
  match report {
    :opened => seen.reports < @view.reports
    :found_bare =>
      (seen.deliveries, seen.amendments, false) < (@view.deliveries, @view.amendments, @is_bare)
  }
}

pub fn Shelf.has_heard_as_much_as(self, earlier: Shelf) -> Bool {
  @view.reports >= earlier.view.reports
    and (@view.deliveries, @view.amendments, @is_bare)
      >= (earlier.view.deliveries, earlier.view.amendments, earlier.is_bare)
}

// ## What users rely on

// An opening from an up-to-date view is taken, and lists one pack unless an extra one covers it.
pub proof fn an_opening_lists_one_pack(shelf: Shelf) {
  require not shelf.is_bare or shelf.on_order > 0

  spec opening = Event.reported(:opened, shelf.view)
  spec has_extra = shelf.on_order > shelf.short_by
  claim shelf.refusal(opening) is none
  claim shelf.after(opening).to_order() == shelf.to_order() + if has_extra { 0 } else { 1 }
}

// An opening's view is used up once it's taken, and no later event makes it good again.
pub proof fn a_view_is_good_for_one_opening(shelf: Shelf, seen: View, event: Event) {
  require shelf.refusal(event) is none

  spec opening = Event.reported(:opened, seen)
  spec is_used_up = seen.reports < shelf.view.reports
  claim if is_used_up { shelf.refusal(opening) is not none }
  claim if is_used_up or event == opening { seen.reports < shelf.after(event).view.reports }
}

// A shelf stays bare until a delivery, unless a buyer amends it. Until then it can't be found bare
// again, from any view, and with nothing on order it has nothing to open.
pub proof fn a_shelf_is_bare_until_a_delivery(shelf: Shelf, seen: View, event: Event) {
  require shelf.is_bare

  claim shelf.refusal(:reported(:found_bare, seen)) is not none
  claim shelf.on_order > 0 or shelf.refusal(:reported(:opened, seen)) is not none
  claim if shelf.refusal(event) is none and event is not :struck(_, _) {
    shelf.after(event).is_bare == (event is not :received(_) | :corrected(_))
  }
}

// Reporting can't leave the office worse off, and what's listed or coming refills a bare shelf.
pub proof fn a_report_does_no_harm(shelf: Shelf, report: Report, seen: View) {
  require shelf.refusal(:reported(report, seen)) is none

  spec next = shelf.after(:reported(report, seen))
  claim next.to_order() >= shelf.to_order() and next.on_order == shelf.on_order
  claim if report is :found_bare {
    next.spares_left() == 0 and next.to_order() + next.on_order > shelf.spares
  }
}

pub proof fn only_ordered_packs_are_received(shelf: Shelf, packs: Packs) {
  claim (shelf.refusal(:received(packs)) is none) == (packs <= shelf.on_order)
  claim if packs <= shelf.on_order {
    shelf.after(:received(packs)).on_order == shelf.on_order - packs
      and shelf.after(:received(packs)).to_order() == shelf.to_order()
  }
}

// How many packs, on the shelf or on order, are more than it needs.
spec fn Shelf.surplus(self) -> Int { max(0, @on_order - @short_by) }

spec fn Shelf.is_expecting_packs(self) -> Bool { @to_order() + @on_order > 0 }

// How many packs people are shown on the shelf, with the one in use.
spec fn Stock.packs_shown(self) -> Int {
  if @is_bare { 0 } else { 1 + @spares_left }
}

// No report is taken and then ignored. Each pack that it takes out of the picture is listed, and
// that's always at least one, unless extra packs cover them.
pub proof fn every_pack_that_goes_is_listed(shelf: Shelf, report: Report, seen: View) {
  require shelf.refusal(:reported(report, seen)) is none

  spec next = shelf.after(:reported(report, seen))
  spec gone = max(1, shelf.stock().packs_shown() - next.stock().packs_shown())
  claim next.to_order() == shelf.to_order() + max(0, gone - shelf.surplus())
}

// An order takes its packs off the list, and changes nothing on the shelf.
pub proof fn an_order_shortens_the_list(shelf: Shelf, packs: Packs) {
  spec next = shelf.after(:ordered(packs))
  claim shelf.refusal(:ordered(packs)) is none
  claim next.to_order() == max(0, shelf.to_order() - packs)
  claim next.on_order == shelf.on_order + packs
  claim next == Shelf { ..shelf, on_order: next.on_order }
}

// Canceled packs go back on the list, apart from those that the shelf never needed.
pub proof fn canceled_packs_are_listed_again(shelf: Shelf, packs: Packs) {
  claim (shelf.refusal(:canceled(packs)) is none) == (packs <= shelf.on_order)
  claim if packs <= shelf.on_order {
    next = shelf.after(:canceled(packs))
    next.to_order() == shelf.to_order() + max(0, packs - shelf.surplus())
      and next.on_order == shelf.on_order - packs
      and next == Shelf {
        ..shelf,
        on_order: next.on_order,
        unreplaced: next.unreplaced,
        let_off: next.let_off,
      }
  }
}

// New spares are listed unless extra packs cover them, and spares that are cut leave the list.
pub proof fn the_list_follows_the_spares(shelf: Shelf, spares: Spares) {
  spec next = shelf.after(:spares_set(spares))
  claim shelf.refusal(:spares_set(spares)) is none
  claim next.spares == spares and next.on_order == shelf.on_order
  claim next.to_order()
    == if spares >= shelf.spares {
      shelf.to_order() + max(0, spares - shelf.spares - shelf.surplus())
    } else {
      max(0, shelf.to_order() - (shelf.spares - spares))
    }
}

// A number of spares that's changed again before any pack moves leaves no trace on the shelf, so a
// slip that's put right can't hide an opened pack from the advice.
pub proof fn only_the_last_number_of_spares_counts(shelf: Shelf, slip: Spares, meant: Spares) {
  claim shelf.after(:spares_set(slip)).after(:spares_set(meant)) == shelf.after(:spares_set(meant))

  // An earlier release let packs off in the middle of a wait, and any new number counts them again.
  spec is_hiding_packs = shelf.let_off > 0 and shelf.is_expecting_packs()
  claim (shelf.after(:spares_set(shelf.spares)) == shelf) == not is_hiding_packs
}

// How many packs are there, with the one in use, less any that were opened though the app never
// knew of them.
spec fn Shelf.packs_there(self) -> Int { 1 + @spares - @short_by }

// Paperwork never makes a pack appear or vanish, or turns away a report that's on its way.
pub proof fn only_reports_and_deliveries_move_packs(shelf: Shelf, event: Event) {
  require shelf.refusal(event) is none

  spec next = shelf.after(event)
  claim event is :spares_set(_) or next.spares == shelf.spares
  claim match event {
    :reported(:opened, _) =>
      next.packs_there() == shelf.packs_there() - 1 and next.is_bare == shelf.is_bare
    :reported(:found_bare, _) =>
      next.packs_there() == min(0, shelf.packs_there() - 1) and next.is_bare
    :received(packs) => next.packs_there() == shelf.packs_there() + packs and not next.is_bare
    :ordered(_) | :canceled(_) | :spares_set(_) => next.packs_there() == shelf.packs_there()
      and next.is_bare == shelf.is_bare
      and next.view == shelf.view
    :corrected(found) => next.packs_there() == 1 + found and not next.is_bare
    :struck(_, left) => next.short_by == left.short_by and next.is_bare == left.is_bare
  }
}

// While packs are listed or on order, only a delivery ends a wait. Until then only a strike lowers
// the count, and every pack that's opened adds to it, whatever is done to the spares.
pub proof fn a_wait_hides_no_pack(shelf: Shelf, event: Event) {
  require shelf.refusal(event) is none and event is not :received(_) | :struck(_, _)

  spec next = shelf.after(event)
  claim if shelf.unreplaced > 0 and next.is_expecting_packs() {
    opened = if event is :corrected(_) { 0 } else { shelf.packs_there() - next.packs_there() }
    next.unreplaced >= shelf.unreplaced + opened
  }
}

// The advice rests on this count, which is given exactly for every shelf and event.
pub proof fn unreplaced_packs_are_counted(shelf: Shelf, event: Event) {
  require shelf.refusal(event) is none

  spec next = shelf.after(event)
  spec waiting = shelf.unreplaced
  claim next.unreplaced == match event {
    :reported(:opened, _) if waiting > 0 => waiting + 1
    :reported(:found_bare, _) if waiting > 0 => waiting + max(1, shelf.packs_there())
    // If no pack is waiting, an extra one replaces an opened one at once.
    :reported(:opened, _) => if shelf.short_by < 0 { 0 } else { 1 }
    :reported(:found_bare, _) => max(1, 1 + shelf.spares - max(0, shelf.short_by))
    // Each pack that arrives replaces one, and so does each that a cut has made extra.
    :received(packs) => max(0, waiting - packs - max(0, waiting - shelf.short_by))
    :ordered(_) => waiting
    :canceled(_) | :corrected(_) => if next.is_expecting_packs() { waiting } else { 0 }
    :spares_set(_) => if next.is_expecting_packs() { waiting + shelf.let_off } else { 0 }
    :struck(_, left) => if next.is_expecting_packs() { left.unreplaced } else { 0 }
  }
}

// Paperwork never takes the count above where the last report or delivery left it. So, strikes
// apart, nothing that a buyer does raises the advice, and no report hides a pack that's waiting.
pub proof fn only_reports_raise_the_advice(shelf: Shelf, event: Event) {
  require shelf.refusal(event) is none

  spec next = shelf.after(event)
  claim match event {
    :reported(_, _) => next.unreplaced >= shelf.unreplaced and next.let_off == 0
    :received(_) => next.unreplaced <= shelf.unreplaced and next.let_off == 0
    :ordered(_) | :canceled(_) | :spares_set(_) =>
      next.unreplaced + next.let_off == shelf.unreplaced + shelf.let_off
    :corrected(_) => next.unreplaced <= shelf.unreplaced
      and next.let_off == if next.is_expecting_packs() { shelf.let_off } else { 0 }
    :struck(_, left) => next.unreplaced <= left.unreplaced and next.let_off == left.let_off
  }
}

// A correction is always taken. It leaves the number that was entered, and lists all that's
// lacking.
pub proof fn a_correction_sets_the_shelf(shelf: Shelf, found: SparesFound) {
  spec next = shelf.after(:corrected(found))
  claim shelf.refusal(:corrected(found)) is none
  claim next.spares_left() == found and not next.is_bare
  claim next.to_order() == max(0, shelf.spares - found - shelf.on_order)
  claim next.spares == shelf.spares and next.on_order == shelf.on_order
}

// An amendment leaves orders and the spares kept alone, and turns away reports that hadn't seen it.
pub proof fn an_amendment_does_no_harm(shelf: Shelf, event: Event, report: Report, seen: View) {
  require event is :corrected(_) | :struck(_, _)

  spec next = shelf.after(event)
  claim next.spares == shelf.spares and next.on_order == shelf.on_order
  claim if seen.amendments <= shelf.view.amendments {
    next.refusal(:reported(report, seen)) is some(:out_of_date)
  }
}
