// What the page makes of the painter's latest call.
import icons { Icon }
import ../drill/fault { faults_in }
import ../drill/progress { Progress }
import ../drill/round { Round }
import ../paint/color { tolerance_in_points }
import ../paint/miss { Miss, Part }
import ../painter { play }
import ./gauge { Gauge }
import ./hint { Hint }
import ./seam { Seam }
import ./words { capitalized, diagnosis, listed }

pub view Verdict(progress: Progress, on.carry_on) {
  round = progress.round
  target = round.job.target
  calls = round.calls()
  called = calls.last() else return
  latest = target.miss(called)
  earlier = calls[..calls.size - 1].map(mix => target.miss(mix))

  <header>
    <Seam miss={latest} width="72"/>
    <div class="headline">
      <h3>{headline(round, latest)}</h3>
      <p class="muted">
        "{latest.points_text()} points off. A match is within {tolerance_in_points}."
      </p>
    </div>
    if round.is_over() {
      <button class="primary" autofocus on.click={on.carry_on()}>
        "Carry on"
        <Icon name={icons.arrow_right}/>
      </button>
    }
  </header>
  <div class="gauges">
    for part in Part.all { <Gauge part={part} miss={latest} earlier={earlier}/> }
  </div>

  // This takes the focus when one of its buttons goes, so that Tab goes on from here.
  <footer id="advice" tabindex="-1">
    if round.stage != :mixing {
      for shown in faults_in(called, target) { <p class="diagnosis">{diagnosis(shown)}</p> }
    }
    if progress.keeps_earlier_match() {
      <p class="kept">"Your earlier match stays on the wall."</p>
    }
    if not round.is_over() {
      <Hint key={(round.mix(), round.job.size, target)} round={round}/>
    }
    if round.stage == :missed {
      kept = if progress.wall.is_matched(progress.patch) {
        "your earlier match"
      } else {
        "this coat"
      }
      <p class="give-up muted">
        "Stuck?"
        <button class="small" data-tip="Keep {kept}, and see our recipe" on.click={play(:leave)}>
          "Leave the seam"
        </button>
      </p>
    }
  </footer>
}

// A phone has the verdict below its edge, so this repeats a miss's headline beside the bucket.
pub view BriefVerdict(round: Round) {
  fn go_to_verdict() {
    Window.scroll_into_view("notes")
    Window.focus("advice")
  }

  <div class="brief">
    // A screen reader has already heard it from the notes.
    <p aria-hidden="true">{headline(round, round.job.target.miss(round.mix()))}</p>
    <button class="small" on.click={go_to_verdict()}>
      "Gauges and Hint"
      <Icon name={icons.arrow_down}/>
    </button>
  </div>
}

fn headline(round: Round, latest: Miss) -> Text {
  wrong = listed(latest.complaints())
  match round.stage {
    :matched => "It's a match!"
    :missed => capitalized(wrong)
    :mixing => "Your last call was {wrong}"
    :left => "You left it {wrong}"
  }
}
