import json { Json }
import ../murals/motif { Motif }
import ../paint/miss { Miss }
import ../paint/recipe { Recipe }
import ./fault { Fault }
import ./round { Round }
import ./target { Target }

// A count or a round's number in a save that's larger than this is damage.
pub const largest_count = 1_000_000_000

// What the logbook keeps of a round that's over. `drilled` is a rescue's fault.
pub data Entry {
  key number: Int,
  motif: Motif,
  target: Target,
  drilled: Fault?,
  first_call: Recipe,
  coat: Recipe,
  calls: Int,
  dumped: Int,
  slips: List<Fault>,
}

pub Entry is Json

pub fn Entry.of_round(round: Round, number: Int, motif: Motif) -> Entry {
  proved require round.is_over()
  claim result.number == number and result.motif == motif and result.is_true_of(round)
  claim result.has_sound_counts()

  (calls, dumped) = (round.calls(), round.scoops_dumped())
  if max(calls.size, dumped) > largest_count { panic("no browser could hold so long a round") }
  Entry {
    number,
    motif,
    target: round.job.target,
    drilled: round.job.fault,
    first_call: calls.first() else panic("a round can't end without a call"),
    coat: round.mix(),
    calls: calls.size,
    dumped,
    slips: round.slips(),
  }
}

pub spec fn Entry.is_true_of(self, round: Round) -> Bool {
  calls = round.attempts.filter(attempt => attempt is :called(_))
  calls.first() == some(:called(@first_call))
    and @target == round.job.target
    and @drilled == round.job.fault
    and @coat == round.mix()
    and @calls == calls.size
    and @dumped
      == round.attempts.sum(attempt => if attempt is :dumped(mix) { mix.total() } else { 0 })
    and @slips == round.slips()
}

pub fn Entry.has_sound_counts(self) -> Bool {
  claim result == (0 <= @calls <= 1_000_000_000 and 0 <= @dumped <= 1_000_000_000)

  0 <= @calls <= largest_count and 0 <= @dumped <= largest_count
}

pub fn Entry.first_miss(self) -> Miss { @target.miss(@first_call) }

pub fn Entry.is_matched(self) -> Bool { @target.accepts(@coat) }

pub fn Entry.is_matched_at_once(self) -> Bool { @target.accepts(@first_call) }
