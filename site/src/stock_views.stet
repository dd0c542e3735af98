// How a shelf is drawn and described, on every screen that shows one.
import ../../src/shelf { Stock }

pub fn packs(count: Int) -> Text { count.with_noun("pack", "packs") }
pub fn spares(count: Int) -> Text { count.with_noun("spare", "spares") }

pub view StockBadges(stock: Stock) {
  <span class="row stock">
    if stock.is_bare {
      <span class="badge danger">"None left"</span>
    } else if stock.spares_left == 0 {
      <span class="badge warning">"On the last pack"</span>
    } else {
      <span class="badge success">"{spares(stock.spares_left)} left"</span>
    }
    if stock.to_order > 0 { <span class="badge">"{stock.to_order} to order"</span> }
    if stock.on_order > 0 {
      <span class="badge primary">"{stock.on_order} on the way"</span>
    }
  </span>
}
