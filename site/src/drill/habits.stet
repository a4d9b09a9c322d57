// What the logbook says about a painter's habits.
import ../paint/miss { Miss, Part }
import ./entry { Entry }
import ./fault { Fault }

// A fault is a habit while it shows in this many of the latest rounds that tested for it.
pub const slips_for_habit = 2
pub const rounds_remembered = 5

const calls_averaged = 20

// A fresh mix tests for every fault. A rescue tests only for its own, and one that misses without a
// slip shows neither that the fault is there nor that it has gone.
pub fn tests_for(entry: Entry, fault: Fault) -> Bool {
  drilled = entry.drilled else return true
  drilled == fault and (entry.slips.has(fault) or entry.is_matched_at_once())
}

// Whether the painter slipped in each of the latest rounds that tested for the fault, from the
// oldest.
pub fn record(log: [Entry], fault: Fault) -> List<Bool> {
  claim result == last_five_tests(log, fault).map(entry => entry.slips.has(fault))

  tested = log.filter(entry => tests_for(entry, fault))
  tested[max(tested.size - rounds_remembered, 0)..].map(entry => entry.slips.has(fault))
}

pub fn recent_slips(log: [Entry], fault: Fault) -> Int {
  record(log, fault).count(has_slipped => has_slipped)
}

pub fn is_habit(log: [Entry], fault: Fault) -> Bool {
  claim result == (last_five_tests(log, fault).count(entry => entry.slips.has(fault)) >= 2)

  // Nobody is told that they have a habit for one slip.
  claim if result { log.count(entry => entry.slips.has(fault)) >= 2 }

  spec tests = log.filter(entry => is_test(entry, fault))
  prove tests.count(entry => entry.slips.has(fault)) <= log.count(entry => entry.slips.has(fault))
  recent_slips(log, fault) >= slips_for_habit
}

spec fn last_five_tests(log: [Entry], fault: Fault) -> [Entry] {
  tests = log.filter(entry => is_test(entry, fault))
  if tests.size <= 5 { tests } else { tests[tests.size - 5..] }
}

spec fn is_test(entry: Entry, fault: Fault) -> Bool {
  entry.drilled is none
    or (entry.drilled == fault and entry.slips.has(fault))
    or (entry.drilled == fault and entry.target.accepts(entry.first_call))
}

// However bad the past has been, a painter can shake a habit off.
pub proof fn four_clean_mixes_end_a_habit(
  past: [Entry],
  clean: [Entry],
  log: [Entry],
  fault: Fault,
) {
  require log == past + clean, clean.size >= 4
  require every entry in clean { entry.drilled is none and not entry.slips.has(fault) }
  claim not is_habit(log, fault)

  proof filter_all(clean, entry => is_test(entry, fault))

  spec marks = record(log, fault)
  prove every at in 1..marks.size { not marks[at] }
}

pub proof fn a_failed_rescue_ends_no_habit(log: [Entry]) {
  require log.size > 0

  spec (past, last) = (log[..log.size - 1], log[log.size - 1])
  claim if last.drilled is not none and not last.is_matched_at_once() {
    every fault: Fault { is_habit(log, fault) or not is_habit(past, fault) }
  }

  prove every fault: Fault {
    last.drilled is none
      or last.is_matched_at_once()
      or is_habit(log, fault)
      or not is_habit(past, fault)
  } by {
    before = past.filter(entry => is_test(entry, fault))
    after = log.filter(entry => is_test(entry, fault))
    prove after == if is_test(last, fault) { before + [last] } else { before }
    if is_test(last, fault) and last.slips.has(fault) {
      (five_before, five_after) = (last_five_tests(past, fault), last_five_tests(log, fault))
      prove five_after
        == if before.size < 5 { five_before + [last] } else { five_before[1..] + [last] }
      prove five_after.count(entry => entry.slips.has(fault))
        >= five_before.count(entry => entry.slips.has(fault))
    }
  }
}

// The oldest round gets a mark just if it tested for the fault, and fewer than five later ones did.
pub proof fn record_from_oldest(log: [Entry], fault: Fault) {
  require log.size > 0

  spec later = record(log[1..], fault)
  claim record(log, fault)
    == if tests_for(log[0], fault) and later.size < 5 {
      [log[0].slips.has(fault)] + later
    } else {
      later
    }

  spec (all, rest) =
    (log.filter(entry => is_test(entry, fault)), log[1..].filter(entry => is_test(entry, fault)))
  prove all == if is_test(log[0], fault) { [log[0]] + rest } else { rest }
}

pub proof fn numbers_change_no_record(log: [Entry], other: [Entry], fault: Fault) {
  require other.size == log.size
  require every at, entry in log { other[at] == Entry { ..entry, number: other[at].number } }
  claim record(other, fault) == record(log, fault)

  if log.size > 0 {
    numbers_change_no_record(log[1..], other[1..], fault)
    record_from_oldest(log, fault)
  }
}

// The habit that most needs drilling. Habits that are equally bad take turns.
pub fn worst(log: [Entry]) -> Fault? {
  claim (result is none) == every fault: Fault { not is_habit(log, fault) }
  claim if result is some(habit) {
    is_habit(log, habit)
      and every fault: Fault { recent_slips(log, fault) <= recent_slips(log, habit) }
  }

  Fault.all
    .filter(fault => is_habit(log, fault))
    .max_by(fault => (recent_slips(log, fault), -last_drilled(log, fault)))
}

fn last_drilled(log: [Entry], fault: Fault) -> Int {
  log.find_last_where(entry => entry.drilled == fault) else -1
}

// How a painter's first calls tend to go wrong in one part. `usual` is the commonest complaint,
// with the number of calls that earned it.
pub data Tendency { average_points: F64, usual: (Text, Int)? }

// The first calls on the latest fresh mixes. A rescue starts off wrong in a way that the painter
// didn't choose, so it's left out.
pub fn first_misses(log: [Entry]) -> List<Miss> {
  misses = log.filter(entry => entry.drilled is none).map(entry => entry.first_miss())
  misses[max(misses.size - calls_averaged, 0)..]
}

pub fn tendency(misses: [Miss], part: Part) -> Tendency {
  require misses.size > 0

  complaints = misses.filter_map(miss => miss.complaint(part))
  counted =
    complaints.map(complaint => (complaint, Int(complaints.count(other => other == complaint))))
  Tendency {
    average_points: misses.sum(miss => miss.points_of(part).abs()) / F64(misses.size),
    usual: counted.max_by(((_, times)) => times),
  }
}
