// The screen that says what the page has learned about the painter.
import ../drill/fault { Fault }
import ../drill/habits { rounds_remembered, slips_for_habit }
import ../drill/history
import ../drill/progress { Progress }
import ../paint/miss { Miss, Part }
import ./habit_marks { HabitMarks }
import ./lesson { Lesson }

pub view HabitCards(progress: Progress, on.practice: Fault) {
  misses = habits.first_misses(history.latest(progress.log))

  <div class="screen">
    <hgroup>
      <h2>"Your habits"</h2>
      <p>
        "We go by your first call on each patch, and by what you dump before it. While a fault "
        "shows in {slips_for_habit} of your last {rounds_remembered}, it's a habit, "
        "and every other bucket is a rescue. A rescue is clean only if your first call matches, "
        "and one that misses without a slip gets no mark."
      </p>
    </hgroup>
    <div class="cards">
      for watched in Fault.all {
        <section class="sheet fault">
          <HabitMarks log={progress.log} fault={watched}/>
          <Lesson fault={watched}/>
          <button disabled={not progress.can_practice()} on.click={on.practice(watched)}>
            {invitation(watched)}
          </button>
        </section>
      }
    </div>
    if not progress.can_practice() {
      <p class="muted">"Finish the patch that you've started, and then you can pick a rescue."</p>
    }
    <hgroup>
      <h2>"Your eye"</h2>
      if misses.is_empty() {
        <p>"Paint a patch, and you'll see here which part of a color gets past you."</p>
      } else {
        mixes = misses.size.with_noun("fresh mix", "fresh mixes")
        <p>"How far off your first call was, on average, over {mixes}."</p>
      }
    </hgroup>
    if not misses.is_empty() {
      <div class="cards">
        for part in Part.all { <EyeCard misses={misses} part={part}/> }
      </div>
    }
  </div>
}

view EyeCard(misses: [Miss], part: Part) {
  tendency = habits.tendency(misses, part)

  <section class="sheet eye">
    <h3>{part.label} <span>"{tendency.average_points.to_fixed(1)} points"</span></h3>
    <meter aria-label={part.label} max="10" value={tendency.average_points}></meter>
    <p class="muted">
      if tendency.usual is some((complaint, times)) {
        "It was {complaint} in {times} of {misses.size}."
      } else {
        "It was close every time."
      }
    </p>
  </section>
}

table invitation(fault: Fault) -> Str {
  :blue     => "Rescue a bucket from blue"
  :black    => "Rescue a bucket from black"
  :surround => "Rescue a fooled painter's bucket"
}
