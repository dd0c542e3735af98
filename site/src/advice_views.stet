// How advice is worded, and the button that follows it.
import calls
import ../../share/shelves { most_spares }
import ../../src/advice { Advice }
import ../../src/replay { Verdict }
import ./stock_views { spares }
import ./undoing

pub table heading(verdict: Verdict) -> Str {
  :too_few    => "Need more"
  :too_many   => "Have too many"
  :just_right => "Just right"
  :too_early  => "Too early to say"
}

pub table tone(verdict: Verdict) -> Literal {
  :too_few    => "danger"
  :too_many   => "warning"
  :just_right => "success"
  :too_early  => "muted"
}

pub view AdviceLine(name: Str, advice: Advice) {
  live decision = calls.deciding_on(advice)

  fn follow() {
    message = "{name} now keeps {spares(advice.advised)}."
    undoing.offer(message, [await Server.advice.follow(@decision.seen)])
  }

  <div class="row advice">
    <p>{explain(advice)}</p>
    if advice.verdict is :too_few | :too_many and advice.advised <= most_spares {
      <button class="end" aria-label="Keep {advice.advised}: {name}" on.click={await follow()}>
        "Keep {advice.advised}"
      </button>
    }
  </div>
}

fn explain(shown: Advice) -> Text {
  kept = spares(shown.kept)
  match shown.verdict {
    :too_few if shown.advised > most_spares =>
      "Keeps {kept}, but has needed {shown.advised}. A supply keeps {most_spares} spares at most."
    :too_few => "Keeps {kept}, but has needed {shown.advised}."
    :too_many => "Keeps {kept}, but has never needed more than {shown.advised}."
    :just_right => "Keeps {kept}, and has needed just that."
    :too_early if shown.bare_with is some(then) =>
      "Keeps {kept}, and was found bare while keeping {then}, so no cut is advised."
    :too_early =>
      "Keeps {kept}, and has needed {shown.advised} so far. No replacement has come yet."
  }
}
