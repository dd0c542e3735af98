// How advice is worded, and the button that follows it.
import calls { Seen }
import ../../share/shelves { most_spares }
import ../../src/advice { Advice }
import ./stock_views { spares }
import ./stopping { watching }
import ./undoing

pub fn keep_buttons(shown: [Advice]) -> Map<Text, List<Advice>> {
  stopping.by_supply(shown.filter(can_be_followed))
}

fn can_be_followed(advice: Advice) -> Bool {
  advice.verdict is :too_few | :too_many and advice.advised <= most_spares
}

pub view AdviceLine(name: Str, advice: Advice, watch: watching<Advice>) {
  fn follow(seen: Seen<Advice>) {
    message = "{name} now keeps {spares(seen.value.advised)}."
    undoing.note_and_offer(message, [await Server.advice.follow(seen)])
  }

  <div class="row advice">
    <p>{explain(advice)}</p>
    if can_be_followed(advice) {
      <button
        class="end"
        aria-label="Keep {advice.advised}: {name}"
        on.click={await watch.press(advice.supply_id, advice, seen => await follow(seen))}
      >
        "Keep {advice.advised}"
      </button>
    }
  </div>
}

fn explain(shown: Advice) -> Text {
  kept = spares(shown.kept)
  match shown.verdict {
    :too_few if shown.advised > most_spares =>
      "Keeps {kept}, but has needed {shown.advised}. A supply keeps {most_spares} spares at most."
    :too_few => "Keeps {kept}, but has needed {shown.advised}."
    :too_many => "Keeps {kept}, but has never needed more than {shown.advised}."
    :just_right => "Keeps {kept}, and has needed just that."
    :too_early(:found_bare(then)) =>
      "Keeps {kept}, and was found bare while keeping {then}, so no cut is advised."
    :too_early(:nothing_replaced) =>
      "Keeps {kept}, and has needed {shown.advised} so far. No replacement has come yet."
  }
}
