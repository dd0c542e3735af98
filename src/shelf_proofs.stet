// What users rely on of every shelf. None of this runs: `stet prove` proves it of shelf.stet.
part of shelf

// ## The words that the claims use

// How many packs, on the shelf or on order, are more than it needs.
spec fn Shelf.surplus(self) -> Int { max(0, @on_order - @short_by) }

spec fn Shelf.is_expecting_packs(self) -> Bool { @to_order() + @on_order > 0 }

// How many packs are there, with the one in use, less any that were opened though the app never
// knew of them.
spec fn Shelf.packs_there(self) -> Int { 1 + @spares - @short_by }

// How many packs people are shown on the shelf, with the one in use.
spec fn Stock.packs_shown(self) -> Int {
  if @is_bare { 0 } else { 1 + @spares_left }
}

// ## What's on the shelf

// Paperwork never makes a pack appear or vanish, or turns away a report that's on its way.
pub proof fn only_reports_and_deliveries_move_packs(shelf: Shelf, event: Event) {
  require shelf.refusal(event) is none

  spec next = shelf.after(event)
  claim event is :spares_set(_) or next.spares == shelf.spares
  claim match event {
    :reported(:opened, _) =>
      next.packs_there() == shelf.packs_there() - 1 and next.is_bare == shelf.is_bare
    :reported(:found_bare, _) =>
      next.packs_there() == min(0, shelf.packs_there() - 1) and next.is_bare
    :received(packs) => next.packs_there() == shelf.packs_there() + packs and not next.is_bare
    :ordered(_) | :canceled(_) | :spares_set(_) => next.packs_there() == shelf.packs_there()
      and next.is_bare == shelf.is_bare
      and next.view == shelf.view
    :corrected(found) => next.packs_there() == 1 + found and not next.is_bare
    :struck(_, left) => next.short_by == left.short_by and next.is_bare == left.is_bare
  }
}

// A shelf stays bare until a delivery, unless a buyer amends it. Until then it can't be found bare
// again, from any view, and with nothing on order it has nothing to open.
pub proof fn a_shelf_is_bare_until_a_delivery(shelf: Shelf, seen: View, event: Event) {
  require shelf.is_bare

  claim shelf.refusal(:reported(:found_bare, seen)) is not none
  claim shelf.on_order > 0 or shelf.refusal(:reported(:opened, seen)) is not none
  claim if shelf.refusal(event) is none and event is not :struck(_, _) {
    shelf.after(event).is_bare == (event is not :received(_) | :corrected(_))
  }
}

// ## Reports

pub proof fn an_up_to_date_opening_is_taken(shelf: Shelf) {
  require not shelf.is_bare or shelf.on_order > 0

  claim shelf.refusal(:reported(:opened, shelf.view)) is none
}

// An opening's view is used up once it's taken, and no later event makes it good again.
pub proof fn a_view_is_good_for_one_opening(shelf: Shelf, seen: View, event: Event) {
  require shelf.refusal(event) is none

  spec opening = Event.reported(:opened, seen)
  spec is_used_up = seen.reports < shelf.view.reports
  claim if is_used_up { shelf.refusal(opening) is not none }
  claim if is_used_up or event == opening { seen.reports < shelf.after(event).view.reports }
}

// No report is taken and then ignored. Each pack that it takes out of the picture is listed, and
// that's always at least one, unless extra packs cover them.
pub proof fn every_pack_that_goes_is_listed(shelf: Shelf, report: Report, seen: View) {
  require shelf.refusal(:reported(report, seen)) is none

  spec next = shelf.after(:reported(report, seen))
  spec gone = max(1, shelf.stock().packs_shown() - next.stock().packs_shown())
  claim next.to_order() == shelf.to_order() + max(0, gone - shelf.surplus())
}

// Reporting can't leave the office worse off, and what's listed or coming refills a bare shelf.
pub proof fn a_report_does_no_harm(shelf: Shelf, report: Report, seen: View) {
  require shelf.refusal(:reported(report, seen)) is none

  spec next = shelf.after(:reported(report, seen))
  claim next.to_order() >= shelf.to_order() and next.on_order == shelf.on_order
  claim if report is :found_bare {
    next.spares_left() == 0 and next.to_order() + next.on_order > shelf.spares
  }
}

// ## Orders and deliveries

// An order takes its packs off the list, and changes nothing on the shelf.
pub proof fn an_order_shortens_the_list(shelf: Shelf, packs: Packs) {
  spec next = shelf.after(:ordered(packs))
  claim shelf.refusal(:ordered(packs)) is none
  claim next.to_order() == max(0, shelf.to_order() - packs)
  claim next.on_order == shelf.on_order + packs
  claim next == Shelf { ..shelf, on_order: next.on_order }
}

pub proof fn only_ordered_packs_are_received(shelf: Shelf, packs: Packs) {
  claim (shelf.refusal(:received(packs)) is none) == (packs <= shelf.on_order)
  claim if packs <= shelf.on_order {
    shelf.after(:received(packs)).on_order == shelf.on_order - packs
      and shelf.after(:received(packs)).to_order() == shelf.to_order()
  }
}

// Canceled packs go back on the list, apart from those that the shelf never needed.
pub proof fn canceled_packs_are_listed_again(shelf: Shelf, packs: Packs) {
  claim (shelf.refusal(:canceled(packs)) is none) == (packs <= shelf.on_order)
  claim if packs <= shelf.on_order {
    next = shelf.after(:canceled(packs))
    next.to_order() == shelf.to_order() + max(0, packs - shelf.surplus())
      and next.on_order == shelf.on_order - packs
      and next == Shelf {
        ..shelf,
        on_order: next.on_order,
        unreplaced: next.unreplaced,
        let_off: next.let_off,
      }
  }
}

// ## Changing the spares

// New spares are listed unless extra packs cover them, and spares that are cut leave the list.
pub proof fn the_list_follows_the_spares(shelf: Shelf, spares: Spares) {
  spec next = shelf.after(:spares_set(spares))
  claim shelf.refusal(:spares_set(spares)) is none
  claim next.spares == spares and next.on_order == shelf.on_order
  claim next.to_order()
    == if spares >= shelf.spares {
      shelf.to_order() + max(0, spares - shelf.spares - shelf.surplus())
    } else {
      max(0, shelf.to_order() - (shelf.spares - spares))
    }
}

// A number of spares that's changed again before any pack moves leaves no trace on the shelf, so a
// slip that's put right can't hide an opened pack from the advice.
pub proof fn only_the_last_number_of_spares_counts(shelf: Shelf, slip: Spares, meant: Spares) {
  claim shelf.after(:spares_set(slip)).after(:spares_set(meant)) == shelf.after(:spares_set(meant))

  // An earlier release let packs off in the middle of a wait, and any new number counts them again.
  spec is_hiding_packs = shelf.let_off > 0 and shelf.is_expecting_packs()
  claim (shelf.after(:spares_set(shelf.spares)) == shelf) == not is_hiding_packs
}

// ## Corrections and strikes

// A correction is always taken. It leaves the number that was entered, and lists all that's
// lacking.
pub proof fn a_correction_sets_the_shelf(shelf: Shelf, found: SparesFound) {
  spec next = shelf.after(:corrected(found))
  claim shelf.refusal(:corrected(found)) is none
  claim next.spares_left() == found and not next.is_bare
  claim next.to_order() == max(0, shelf.spares - found - shelf.on_order)
}

// An amendment leaves orders and the spares kept alone, and turns away reports that hadn't seen it.
pub proof fn an_amendment_does_no_harm(shelf: Shelf, event: Event, report: Report, seen: View) {
  require event is :corrected(_) | :struck(_, _)

  spec next = shelf.after(event)
  claim next.spares == shelf.spares and next.on_order == shelf.on_order
  claim if seen.amendments <= shelf.view.amendments {
    next.refusal(:reported(report, seen)) is some(:out_of_date)
  }
}

// ## The count of waiting packs

// The advice rests on this count, which is given exactly for every shelf and event.
pub proof fn unreplaced_packs_are_counted(shelf: Shelf, event: Event) {
  require shelf.refusal(event) is none

  spec next = shelf.after(event)
  spec waiting = shelf.unreplaced
  claim next.unreplaced == match event {
    :reported(:opened, _) if waiting > 0 => waiting + 1
    :reported(:found_bare, _) if waiting > 0 => waiting + max(1, shelf.packs_there())
    // If no pack is waiting, an extra one replaces an opened one at once.
    :reported(:opened, _) => if shelf.short_by < 0 { 0 } else { 1 }
    :reported(:found_bare, _) => max(1, 1 + shelf.spares - max(0, shelf.short_by))
    // Each pack that arrives replaces one, and so does each that a cut has made extra.
    :received(packs) => max(0, waiting - packs - max(0, waiting - shelf.short_by))
    :ordered(_) => waiting
    :canceled(_) | :corrected(_) => if next.is_expecting_packs() { waiting } else { 0 }
    :spares_set(_) => if next.is_expecting_packs() { waiting + shelf.let_off } else { 0 }
    :struck(_, left) => if next.is_expecting_packs() { left.unreplaced } else { 0 }
  }

  // Whatever that rule becomes, a wait mustn't hide a pack. While any are listed or on order, only
  // a delivery or a strike lowers the count, and every pack that's opened adds to it.
  claim if waiting > 0 and next.is_expecting_packs() and event is not :received(_) | :struck(_, _) {
    opened = if event is :corrected(_) { 0 } else { shelf.packs_there() - next.packs_there() }
    next.unreplaced >= waiting + opened
  }
}

// Paperwork never takes the count above where the last report or delivery left it. So, strikes
// apart, nothing that a buyer does raises the advice, and no report hides a pack that's waiting.
pub proof fn only_reports_raise_the_advice(shelf: Shelf, event: Event) {
  require shelf.refusal(event) is none

  spec next = shelf.after(event)
  claim match event {
    :reported(_, _) => next.unreplaced >= shelf.unreplaced and next.let_off == 0
    :received(_) => next.unreplaced <= shelf.unreplaced and next.let_off == 0
    :ordered(_) | :canceled(_) | :spares_set(_) =>
      next.unreplaced + next.let_off == shelf.unreplaced + shelf.let_off
    :corrected(_) => next.unreplaced <= shelf.unreplaced
      and next.let_off == if next.is_expecting_packs() { shelf.let_off } else { 0 }
    :struck(_, left) => next.unreplaced <= left.unreplaced and next.let_off == left.let_off
  }
}
