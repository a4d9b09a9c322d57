// Where the painter chooses the size of their buckets.
import ../drill/progress { Progress }
import ../paint/recipe { BucketSize }
import ../painter { play }
import ./words { capitalized }

pub view SizePicker(progress: Progress) {
  chosen = progress.chosen_size()

  <div class="size-picker">
    <div class="segmented" role="group" aria-label="Bucket size">
      for size in BucketSize.all {
        <button aria-pressed={size == chosen} on.click={play(:choose(size))}>
          <span>"{capitalized(size.name)} bucket"</span>
        </button>
      }
    </div>
    <p role="status">
      if chosen != progress.round.job.size { "The change comes with the next bucket." }
    </p>
  </div>
}
