// The gray bench, with the bucket, the cans and the painter's choices. site/true_colors.css
// says how paint and text on it keep their colors.
import icons { Icon }
import widgets/shortcuts { KeyCaps }
import ../drill/progress { Progress }
import ../drill/round { Round }
import ../keys { call_key, key_for }
import ../paint/color { bench_gray }
import ../paint/pigment { Can }
import ../painter { play }
import ./bucket { Bucket }
import ./size_picker { SizePicker }
import ./verdict { BriefVerdict }

pub view Bench(progress: Progress) {
  round = progress.round

  <section
    class="bench light own-colors"
    aria-label="Bench"
    tabindex="-1"
    style.background-color="{bench_gray.rgb()}"
  >
    <Bucket round={round}>
      if round.stage == :missed { <BriefVerdict round={round}/> }
    </Bucket>
    if not round.is_over() { <Controls round={round}/> }
    <SizePicker progress={progress}/>
  </section>
}

view Controls(round: Round) {
  <div class="cans">
    for can in Can.all {
      <CanButton can={can} scoops={round.mix().scoops_of(can)} is_open={round.can_scoop()}/>
    }
  </div>
  <div class="choices">
    <button disabled={not round.can_dump()} on.click={play(:dump)}>
      <Icon name={icons.trash_2}/>
      "Dump it"
    </button>
    <button class="primary" disabled={not round.can_call()} on.click={play(:call)}>
      <Icon name={icons.paintbrush}/>
      "It matches"
      <span class="key" aria-hidden="true"><KeyCaps keys={call_key}/></span>
    </button>
  </div>
}

view CanButton(can: Can, scoops: Int, is_open: Bool) {
  paint = can.color().rgb()

  <button
    class="plain can"
    aria-label="Add {can.name}"
    disabled={not is_open}
    on.click={play(:scoop(can))}
  >
    <svg class="padded-tall" viewBox="0 0 60 62" aria-hidden="true">
      <path class="tin" d="M4 13V50C4 63 56 63 56 50V13Z"/>
      <ellipse class="tin" cx="30" cy="13" rx="26" ry="11"/>
      <ellipse cx="30" cy="13" rx="22" ry="8" fill="{paint}"/>
      <path
        d="M14 17V33a3.5 3.5 0 0 0 7 0V31a2 2 0 0 1 4 0V44a4 4 0 0 0 8 0V29q7 0 7-11Z"
        fill="{paint}"
      />
    </svg>
    <span>{can.label}</span>
    <span class="key" aria-hidden="true"><KeyCaps keys={key_for(can)}/></span>
    if scoops > 0 { <span class="count">"{scoops}"</span> }
  </button>
}
