import icons { Icon }
import ../drill/round { Round }
import ../paint/fix

// A hint is about one mix, one size and one target, so the caller gives those as this view's key.
pub view Hint(round: Round) {
  var advice: Text? = none

  if @advice is some(advice) {
    <p class="hint">{advice}</p>
  } else {
    <button class="small" on.click={@advice = advice_for(round)}>
      <Icon name={icons.lightbulb}/>
      "Hint"
    </button>
  }
}

fn advice_for(round: Round) -> Text {
  more = fix.shortest(round.mix(), round.job.target.color(), round.job.size)
    else return "Nothing that fits can save this bucket. Dump it."

  can = more.cans().max_by(can => more.scoops_of(can)) else return "Stop there. It matches now."
  "A match is {more.total().with_noun("scoop", "scoops")} away. Try {can.name}."
}
