// When a round is over, this sets the painter's recipe beside the page's.
import ../drill/round { Round }
import ../paint/recipe { Recipe, tally }
import ./trail { Trail }
import ./words { listed }

pub view Review(round: Round) {
  note = comparison(round)

  <section class="sheet" aria-label="Recipes">
    <dl>
      if round.job.fault is none {
        <Scoops label="Your recipe" recipe={tally(round.added)}/>
        <Scoops label="Our recipe" recipe={round.job.answer}/>
      } else {
        <Scoops label="It came with" recipe={round.job.start}/>
        <Scoops label="You added" recipe={tally(round.added)}/>
        <Scoops label="We'd add" recipe={round.job.answer}/>
      }
    </dl>
    if not note.is_empty() { <p class="comparison">{note}</p> }
    <Trail round={round}/>
  </section>
}

view Scoops(label: Str, recipe: Recipe) {
  <div>
    <dt>{label}</dt>
    <dd class="amounts">
      {recipe.cans().map(can => "{recipe.scoops_of(can)} {can.name}").join(", ")}
    </dd>
    <dd class="scoops" aria-hidden="true">
      for at, can in recipe.scoops() key at {
        <i class="swatch" style.color="{can.color().rgb()}"></i>
      }
    </dd>
  </div>
}

fn comparison(round: Round) -> Text {
  (yours, ours) = (tally(round.added), round.job.answer)
  var sentences = List<Text>()

  // After a seam, using less paint would read as praise.
  if round.stage == :matched { sentences.push(amounts_compared(yours, ours)) }

  needless = yours.cans().filter(can => ours.scoops_of(can) == 0).map(can => "{can.name}")
  if not needless.is_empty() { sentences.push("We did without {listed(needless)}.") }

  dumped = round.scoops_dumped()
  if dumped > 0 {
    sentences.push("You also dumped {dumped.with_noun("scoop", "scoops")}.")
  }

  sentences.join(" ")
}

fn amounts_compared(yours: Recipe, ours: Recipe) -> Text {
  if yours == ours { return "That's our recipe, scoop for scoop." }
  extra = yours.total() - ours.total()
  if extra == 0 { return "You used as much paint as we did." }
  direction = if extra > 0 { "more" } else { "less" }
  "You used {extra.abs().with_noun("scoop", "scoops")} {direction} than we did."
}
