// When a round is over, this sets the painter's recipe beside the page's.
import ../drill/round { Round }
import ../paint/recipe { Recipe, tally }
import ./trail { Trail }
import ./words { listed }

pub view Review(round: Round) {
  <section class="sheet" aria-label="Recipes">
    <dl>
      if round.job.fault is none {
        <Scoops label="Your recipe" recipe={tally(round.added)}/>
        <Scoops label="Our recipe" recipe={round.job.answer}/>
      } else {
        <Scoops label="It came with" recipe={round.job.start}/>
        <Scoops label="You added" recipe={tally(round.added)}/>
        <Scoops label="We'd add" recipe={round.job.answer}/>
      }
    </dl>
    <p class="comparison">{comparison(round)}</p>
    <Trail round={round}/>
  </section>
}

view Scoops(label: Str, recipe: Recipe) {
  <div>
    <dt>{label}</dt>
    <dd class="amounts">
      {recipe.cans().map(can => "{recipe.scoops_of(can)} {can.name}").join(", ")}
    </dd>
    <dd class="scoops" aria-hidden="true">
      for at, can in recipe.scoops() key at { <i style.background-color="{can.color().rgb()}"></i> }
    </dd>
  </div>
}

fn comparison(round: Round) -> Text {
  (yours, ours) = (tally(round.added), round.job.answer)
  extra = yours.total() - ours.total()
  var text = if yours == ours {
    "That's our recipe, scoop for scoop."
  } else if extra == 0 {
    "You used as much paint as we did."
  } else {
    direction = if extra > 0 { "more" } else { "less" }
    "You used {extra.abs().with_noun("scoop", "scoops")} {direction} than we did."
  }

  needless = yours.cans().filter(can => ours.scoops_of(can) == 0).map(can => "{can.name}")
  if not needless.is_empty() { text += " We did without {listed(needless)}." }

  dumped = round.scoops_dumped()
  if dumped > 0 {
    text += " You also dumped {dumped.with_noun("scoop", "scoops")}."
  }

  text
}
