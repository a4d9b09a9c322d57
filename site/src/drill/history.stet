// Which of a painter's rounds are kept, and what makes a list of them sound.
import ./entry { Entry, largest_count }
import ./fault { Fault }
import ./habits { record, rounds_remembered, tests_for }

// The logbook lists this many of the latest rounds.
pub const log_size = 100

pub fn is_sound(log: [Entry]) -> Bool {
  log.all(entry => entry.has_sound_counts()) and is_well_numbered(log)
}

// The logbook sorts and finds its rows by their numbers, and adds one for the next round's.
pub fn is_well_numbered(log: [Entry]) -> Bool {
  claim result == every at, entry in log {
    1 <= entry.number <= 1_000_000_000 and (at == 0 or log[at - 1].number < entry.number)
  }

  for at, entry in log {
    previous = if at == 0 { 0 } else { log[at - 1].number }
    if not (previous < entry.number <= largest_count) { return false }
  }

  true
}

// The same rounds, numbered from 1.
pub fn renumbered(log: [Entry]) -> List<Entry> {
  require log.size <= largest_count
  claim result.size == log.size
  claim every at, entry in log { result[at] == Entry { ..entry, number: at + 1 } }
  claim every fault: Fault { record(result, fault) == record(log, fault) }

  fresh = List.filled_by(log.size, at => Entry { ..log[at], number: at + 1 })
  prove every fault: Fault { record(fresh, fault) == record(log, fault) } by {
    habits.numbers_change_no_record(log, fresh, fault)
  }

  fresh
}

pub fn rounds_played(log: [Entry]) -> Int { log.last()?.number else 0 }

pub fn latest(log: [Entry]) -> [Entry] {
  claim result == if log.size <= 100 { log } else { log[log.size - 100..] }

  log[max(log.size - log_size, 0)..]
}

pub data Totals { rounds: Int, matched: Int, at_once: Int, dumped: Int }

// The totals of the rounds that the logbook lists.
pub fn totals(log: [Entry]) -> Totals {
  listed = latest(log)
  Totals {
    rounds: listed.size,
    matched: listed.count(entry => entry.is_matched()),
    at_once: listed.count(entry => entry.is_matched_at_once()),
    dumped: listed.sum(entry => entry.dumped),
  }
}

// The latest rounds, after any older ones that a fault is still judged by. Without those, a long
// run of rounds that don't test for a habit would end it.
pub fn trimmed(log: [Entry]) -> List<Entry> {
  claim latest(result) == latest(log)
  claim result.size <= 115
  claim if log.all(entry => entry.has_sound_counts()) {
    result.all(entry => entry.has_sound_counts())
  }

  claim if is_well_numbered(log) { is_well_numbered(result) }
  claim every fault: Fault { record(result, fault) == record(log, fault) }

  var kept: List<Entry> = latest(log)
  for at in reverse 0..log.size - kept.size {
    // What's kept has the same marks as all the rounds that have been looked at.
    invariant every fault: Fault { record(kept, fault) == record(log[at..], fault) }
    invariant if is_well_numbered(log) {
      is_well_numbered(kept) and (at == 0 or log[at - 1].number < kept[0].number)
    }

    // Each older round that's kept adds a mark, and each of the three faults has at most five.
    invariant kept.size
      <= 100 + record(kept, :blue).size + record(kept, :black).size + record(kept, :surround).size

    entry = log[at]
    if Fault.all.any(
      fault => tests_for(entry, fault) and record(kept, fault).size < rounds_remembered
    ) {
      kept.insert(0, entry)
    }

    prove every fault: Fault { record(kept, fault) == record(log[at..], fault) } by {
      habits.record_from_oldest(kept, fault)
    }
  }

  kept
}
