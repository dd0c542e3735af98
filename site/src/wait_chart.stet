// A stack of packs for each wait, against a line for the spares that are kept.
import locale
import ../../src/advice { Advice }
import ../../src/replay { Wait }
import ./stock_views { packs }

// With fewer, one pack would be drawn as tall as the chart.
const fewest_rows = 4

// With more, the seams between packs would hide their color, so each bar is drawn in one piece.
const most_rows_with_seams = 12

pub view WaitChart(waits: [Wait], advice: Advice, has_dates: Bool = false) {
  live rows = max(fewest_rows, max(advice.kept, advice.advised))

  // The height of one pack, as a percentage of the chart's.
  live unit = 100.0 / F64(@rows)

  <div class="chart" class.dated={has_dates}>
    <div class="kept" style.height="{@unit * F64(advice.kept)}%">
      <span>"{advice.kept} kept"</span>
    </div>
    <ol aria-label="Packs opened and not yet replaced, in each wait">
      for i, wait in waits key i {
        pieces = if @rows <= most_rows_with_seams { wait.packs } else { 1 }
        <li
          class="wait"
          class.over={wait.packs > advice.kept}
          class.ongoing={wait.ended is none}
          style.height="{@unit * F64(wait.packs)}%"
          style.background-size="100% {100.0 / F64(pieces)}%"
          aria-label="{packs(wait.packs)}, from {locale.moment_date(wait.began)}"
        >
          <span class="count">"{wait.packs}"</span>
          if has_dates {
            <span class="date">{locale.moment_date(wait.began, :month_and_day)}</span>
          }
        </li>
      }
    </ol>
  </div>
}

pub view ChartKey() {
  <p class="row key">
    <span><i></i>"Packs to replace, in one wait for a delivery"</span>
    <span><i class="over"></i>"More than the spares kept"</span>
    <span><i class="ongoing"></i>"Still waiting"</span>
  </p>
}
