// What the painter is told about a job, until their first call.
import ../drill/fault { Fault }
import ../drill/habits
import ../drill/progress { Progress }

pub view Briefing(progress: Progress) {
  <ol>
    if progress.round.job.fault is some(drilled) {
      <Step title={trouble(drilled)}>
        if habits.is_habit(progress.log, drilled) {
          slips = habits.recent_slips(progress.log, drilled)
          "You've done that {slips} times lately, so here's one to put right."
        } else {
          "Another volunteer got this far, and then gave up."
        }
      </Step>
      <Step title="Save it by adding">{remedy(drilled)}</Step>
      <Step title="It can be done">
        "There's room for the fix. If you dump it, you get the same bucket back."
      </Step>
    } else {
      <Step title="Look at the taped patch">
        "Half of it was painted yesterday, and that bucket is gone."
      </Step>
      <Step title="Scoop from the cans">
        "Start with the light ones. Paint goes in, but it never comes back out."
      </Step>
      <Step title="Say when it matches">
        "Your mix goes on the other half, and the seam shows how close you got."
      </Step>
    }
  </ol>
}

view Step(title: Str, children: view()) {
  <li><b>{title}</b><p>children()</p></li>
}

table trouble(fault: Fault) -> Str {
  :blue     => "Someone overdid the blue"
  :black    => "Someone reached for black"
  :surround => "The wall fooled someone"
}

table remedy(fault: Fault) -> Str {
  :blue     => "The blue can't come out. Work out what it has drowned, and add more of that."
  :black    => "Black both darkens and dulls. Bring back the light, and then the color."
  :surround => "They mixed away from the color around the patch. Steer back toward it."
}
