// How a painter's rounds are logged, which of them are kept, and what makes a list of them sound.
import ../murals/motif { Motif }
import ./entry { Entry, largest_count }
import ./fault { Fault }
import ./habits { record, rounds_remembered, tests_for }
import ./round { Round }

// The logbook lists this many of the latest rounds.
pub const log_size = 100

pub fn is_sound(log: [Entry]) -> Bool {
  log.all(entry => entry.has_sound_counts()) and is_well_numbered(log)
}

// The logbook sorts and finds its rows by their numbers, and adds one for the next round's.
pub fn is_well_numbered(log: [Entry]) -> Bool {
  claim result == every at, entry in log {
    1 <= entry.number <= 1_000_000_000 and (at == 0 or log[at - 1].number < entry.number)
  }

  for at, entry in log {
    previous = if at == 0 { 0 } else { log[at - 1].number }
    if not (previous < entry.number <= largest_count) { return false }
  }

  true
}

// The logbook, with a round that has just ended on that motif's patch.
pub fn with_round(log: [Entry], round: Round, motif: Motif) -> List<Entry> {
  proved require is_sound(log), round.is_over()
  claim is_sound(result) and result.size <= 115
  claim has_gained(result, log, round, motif)
  claim has_earned_any_cure(result, log)

  number = rounds_played(log) + 1
  longer = log + [Entry.of_round(round, number, motif)]
  prove longer[..longer.size - 1] == log
  proof habits.a_failed_rescue_ends_no_habit(longer)
  kept = trimmed(longer)
  if number > largest_count { renumbered(kept) } else { kept }
}

// The logbook has gained just this round, and has lost only what's over a hundred rounds old. Its
// numbers change only when they pass a billion.
pub spec fn has_gained(log: [Entry], before: [Entry], round: Round, motif: Motif) -> Bool {
  entry = log.last() else return false
  kept = if before.size < 100 { before } else { before[before.size - 99..] }
  number = (before.last()?.number else 0) + 1
  listed = latest(log)
  has_kept = if number <= 1_000_000_000 {
    listed == kept + [entry] and entry.number == number
  } else {
    listed.size == kept.size + 1
      and every at, earlier in kept { listed[at] == Entry { ..earlier, number: listed[at].number } }
  }

  has_kept and entry.is_true_of(round) and entry.motif == motif
}

// A habit has ended only if the last round was a fresh mix, or a rescue whose first call matched.
pub spec fn has_earned_any_cure(log: [Entry], before: [Entry]) -> Bool {
  every watched: Fault {
    if habits.is_habit(before, watched) and not habits.is_habit(log, watched) {
      log.last() is some(entry) and (entry.drilled is none or entry.is_matched_at_once())
    }
  }
}

// The same rounds, numbered from 1.
pub fn renumbered(log: [Entry]) -> List<Entry> {
  require log.size <= largest_count
  claim result.size == log.size
  claim every at, entry in log { result[at] == Entry { ..entry, number: at + 1 } }
  claim every fault: Fault { record(result, fault) == record(log, fault) }

  fresh = List.filled_by(log.size, at => Entry { ..log[at], number: at + 1 })
  prove every fault: Fault { record(fresh, fault) == record(log, fault) } by {
    habits.numbers_change_no_record(log, fresh, fault)
  }

  fresh
}

pub fn rounds_played(log: [Entry]) -> Int { log.last()?.number else 0 }

pub fn latest(log: [Entry]) -> [Entry] {
  claim result == if log.size <= 100 { log } else { log[log.size - 100..] }

  log[max(log.size - log_size, 0)..]
}

pub data Totals { rounds: Int, matched: Int, at_once: Int, dumped: Int }

// The totals of the rounds that the logbook lists.
pub fn totals(log: [Entry]) -> Totals {
  listed = latest(log)
  Totals {
    rounds: listed.size,
    matched: listed.count(entry => entry.is_matched()),
    at_once: listed.count(entry => entry.is_matched_at_once()),
    dumped: listed.sum(entry => entry.dumped),
  }
}

// The latest rounds, after any older ones that a fault is still judged by. Without those, a long
// run of rounds that don't test for a habit would end it.
fn trimmed(log: [Entry]) -> List<Entry> {
  claim latest(result) == latest(log)
  claim result.size <= 115
  claim if log.all(entry => entry.has_sound_counts()) {
    result.all(entry => entry.has_sound_counts())
  }

  claim if is_well_numbered(log) { is_well_numbered(result) }
  claim every fault: Fault { record(result, fault) == record(log, fault) }

  var kept: List<Entry> = latest(log)
  for at in reverse 0..log.size - kept.size {
    // What's kept has the same marks as all the rounds that have been looked at.
    invariant every fault: Fault { record(kept, fault) == record(log[at..], fault) }
    invariant if is_well_numbered(log) {
      is_well_numbered(kept) and (at == 0 or log[at - 1].number < kept[0].number)
    }

    // Each older round that's kept adds a mark, and each of the three faults has at most five.
    invariant kept.size
      <= 100 + record(kept, :blue).size + record(kept, :black).size + record(kept, :surround).size

    entry = log[at]
    if Fault.all.any(
      fault => tests_for(entry, fault) and record(kept, fault).size < rounds_remembered
    ) {
      kept.insert(0, entry)
    }

    prove every fault: Fault { record(kept, fault) == record(log[at..], fault) } by {
      habits.record_from_oldest(kept, fault)
    }
  }

  kept
}
