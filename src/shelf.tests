fn Shelf.open(self) -> Shelf { @after(:reported(:opened, @view)) }
fn Shelf.find_bare(self) -> Shelf { @after(:reported(:found_bare, @view)) }

// The spares left, and the packs that are listed, on order and unreplaced.
fn Shelf.counts(self) -> (Int, Int, Int, Int) {
  (@spares_left(), @to_order(), @on_order, @unreplaced)
}

const full = Shelf { spares: 3 }

test "opened packs are listed, ordered and replaced" {
  opened = full.open().open()
  expect opened.counts() == (1, 2, 0, 2)
  ordered = opened.after(:ordered(2))
  expect ordered.counts() == (1, 0, 2, 2)
  expect ordered.after(:received(1)).counts() == (2, 0, 1, 1)
  expect ordered.after(:canceled(2)).counts() == (1, 2, 0, 2)
  expect ordered.refusal(each(Event.received(3), Event.canceled(3))) is some(:not_on_order)
}

test "a bare shelf lists the spares that nobody reported, and the pack in use" {
  bare = full.open().find_bare()
  expect bare.counts() == (0, 4, 0, 4)
  expect bare.refusal(:reported(each(Report.opened, Report.found_bare), bare.view))
    is some(:already_bare)

  // The first pack to arrive goes into use.
  refilled = bare.after(:ordered(4)).after(:received(2))
  expect refilled.counts() == (1, 0, 2, 2) and not refilled.is_bare
  expect refilled.refusal(:reported(:found_bare, full.view)) is some(:out_of_date)
}

test "only another report makes an opening a repeat" {
  opened = full.open()
  expect opened.refusal(:reported(:opened, full.view)) is some(:already_reported)
  expect opened.refusal(:reported(:found_bare, full.view)) is none

  replaced = opened.after(:ordered(1)).after(:received(1))
  expect replaced.refusal(:reported(:opened, full.view)) is some(:already_reported)
  expect replaced.refusal(:reported(:opened, opened.view)) is none
}

test "a spare that the app didn't know of is replaced too" {
  expect Shelf { spares: 1 }.open().open().open().counts() == (0, 3, 0, 3)
}

test "extra packs are used up before more are listed" {
  bought_in_bulk = full.open().after(:ordered(3)).after(:received(3))
  expect bought_in_bulk.open().open().counts() == (3, 0, 0, 0)
  expect bought_in_bulk.open().open().open().counts() == (2, 1, 0, 1)

  cut = full.open().after(:spares_set(1))
  expect cut.counts() == (2, 0, 0, 0)
  expect cut.open().open().counts() == (0, 1, 0, 1)
}

test "new spares are listed, but weren't opened" {
  expect full.open().after(:spares_set(5)).counts() == (2, 3, 0, 1)
}

test "packs that a cut made extra replace waiting ones at a delivery, or once none is expected" {
  cut = Shelf { spares: 6 }.open().open().open().after(:ordered(3)).after(:spares_set(5))
  expect cut.counts() == (3, 0, 3, 3)
  expect cut.find_bare().counts() == (0, 3, 3, 7)
  expect cut.after(:received(1)).counts() == (4, 0, 2, 1)
  expect cut.after(:canceled(3)).counts() == (3, 2, 0, 3)

  cut_again = cut.after(:spares_set(2))
  expect cut_again.after(:canceled(2)).counts() == (3, 0, 1, 3)
  expect cut_again.after(:canceled(3)).counts() == (3, 0, 0, 0)
  expect cut_again.after(:canceled(3)).after(:spares_set(6)).counts() == (3, 3, 0, 3)
}

test "a shelf whose cut was saved by an earlier release goes on from its saved count" {
  saved = Shelf { spares: 4, short_by: 3, unreplaced: 3, let_off: 2 }
  expect saved.after(:ordered(3)).open().counts() == (0, 1, 3, 4)
  expect saved.after(:spares_set(6)).counts() == (1, 5, 0, 5)
}

test "packs that a cut let off outlast a correction, unless that leaves nothing to wait for" {
  cut = Shelf { spares: 6 }.open().open().after(:spares_set(4))
  expect cut.after(:corrected(3)).counts() == (3, 1, 0, 0)
  expect cut.after(:corrected(3)).after(:spares_set(6)).counts() == (3, 3, 0, 2)
  expect cut.after(:corrected(4)).after(:spares_set(6)).counts() == (4, 2, 0, 0)
}
