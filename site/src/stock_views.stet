// How a shelf is drawn and described, on every screen that shows one.
import ../../src/closet { LastReport }
import ../../src/shelf { Stock }

pub fn packs(count: Int) -> Text { count.with_noun("pack", "packs") }
pub fn spares(count: Int) -> Text { count.with_noun("spare", "spares") }

pub fn dotted(parts: [Str]) -> Text { parts.filter(part => not part.is_blank()).join(" · ") }

pub view SparesBadge(stock: Stock) {
  if stock.is_bare {
    <span class="badge danger">"None left"</span>
  } else if stock.spares_left == 0 {
    <span class="badge warning">"On the last pack"</span>
  } else {
    <span class="badge success">"{spares(stock.spares_left)} left"</span>
  }
}

pub view StockBadges(stock: Stock) {
  <span class="row stock">
    <SparesBadge stock={stock}/>
    if stock.to_order > 0 { <span class="badge">"{stock.to_order} to order"</span> }
    if stock.on_order > 0 {
      <span class="badge primary">"{stock.on_order} on the way"</span>
    }
  </span>
}

pub fn describe_report(last: LastReport) -> Text {
  who = if last.is_mine { "You" } else { last.reporter }
  match last.report {
    :opened => "{who} opened a spare"
    :found_bare => "{who} found none"
  }
}

pub const delivery_hint = "A spare has been opened, so the delivery may have come."

// The badges say all this in words, so screen readers skip it.
pub view ShelfPicture(stock: Stock) {
  <div class="shelf" aria-hidden="true">
    if not stock.is_bare { <PackRun kind="in-use" count={1}/> }
    <PackRun kind="spare" count={stock.spares_left}/>
    <PackRun kind="coming" count={stock.on_order}/>
    <PackRun kind="listed" count={stock.to_order}/>
  </div>
}

const longest_run = 8

view PackRun(kind: Literal, count: Int) {
  for _ in 0..min(count, longest_run) { <span class="pack {kind}"></span> }
  if count > longest_run { <small>"+{count - longest_run}"</small> }
}
