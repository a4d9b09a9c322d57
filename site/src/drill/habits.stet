// What the logbook says about a painter's habits.
import ../paint/miss { Miss, Part }
import ./entry { Entry }
import ./fault { Fault }

// A fault is a habit while it shows in this many of the latest rounds that tested for it.
pub const slips_for_habit = 2
pub const rounds_remembered = 5

const calls_averaged = 20

// A fresh mix tests for every fault. A rescue tests only for its own, and one that misses without a
// slip shows neither that the fault is there nor that it has gone.
pub fn tests_for(entry: Entry, fault: Fault) -> Bool {
  drilled = entry.drilled else return true
  drilled == fault and (entry.slips.has(fault) or entry.is_matched_at_once())
}

// Whether the painter slipped in each of the latest rounds that tested for the fault, from the
// oldest.
pub fn record(log: [Entry], fault: Fault) -> List<Bool> {
  claim result == last_five_tests(log, fault).map(entry => entry.slips.has(fault))

  tested = log.filter(entry => tests_for(entry, fault))
  tested[max(tested.size - rounds_remembered, 0)..].map(entry => entry.slips.has(fault))
}

pub fn recent_slips(log: [Entry], fault: Fault) -> Int {
  record(log, fault).count(has_slipped => has_slipped)
}

pub fn is_habit(log: [Entry], fault: Fault) -> Bool {
  claim result == (last_five_tests(log, fault).count(entry => entry.slips.has(fault)) >= 2)

  // Nobody is told that they have a habit for one slip.
  claim if result { log.count(entry => entry.slips.has(fault)) >= 2 }

  spec tests = log.filter(entry => is_test(entry, fault))
  prove tests.count(entry => entry.slips.has(fault)) <= log.count(entry => entry.slips.has(fault))
  recent_slips(log, fault) >= slips_for_habit
}

spec fn last_five_tests(log: [Entry], fault: Fault) -> [Entry] {
  tests = log.filter(entry => is_test(entry, fault))
  if tests.size <= 5 { tests } else { tests[tests.size - 5..] }
}

spec fn is_test(entry: Entry, fault: Fault) -> Bool {
  entry.drilled is none
    or (entry.drilled == fault and entry.slips.has(fault))
    or (entry.drilled == fault and entry.target.accepts(entry.first_call))
}

// However bad the past has been, a painter can shake a habit off.
pub proof fn four_clean_mixes_end_a_habit(
  past: [Entry],
  clean: [Entry],
  log: [Entry],
  fault: Fault,
) {
  require log == past + clean, clean.size >= 4
  require every entry in clean { entry.drilled is none and not entry.slips.has(fault) }
  claim not is_habit(log, fault)
}

// The habit that most needs drilling. Habits that are equally bad take turns.
pub fn worst(log: [Entry]) -> Fault? {
  claim (result is none) == every fault: Fault { not is_habit(log, fault) }
  claim if result is some(habit) {
    is_habit(log, habit)
      and every fault: Fault { recent_slips(log, fault) <= recent_slips(log, habit) }
  }

  Fault.all
    .filter(fault => is_habit(log, fault))
    .max_by(fault => (recent_slips(log, fault), -last_drilled(log, fault)))
}

fn last_drilled(log: [Entry], fault: Fault) -> Int {
  log.find_last_where(entry => entry.drilled == fault) else -1
}

// How a painter's first calls tend to go wrong in one part. `usual` is the commonest complaint,
// with the number of calls that earned it.
pub data Tendency { average_points: F64, usual: (Text, Int)? }

// The first calls on the latest fresh mixes. A rescue starts off wrong in a way that the painter
// didn't choose, so it's left out.
pub fn first_misses(log: [Entry]) -> List<Miss> {
  misses = log.filter(entry => entry.drilled is none).map(entry => entry.first_miss())
  misses[max(misses.size - calls_averaged, 0)..]
}

pub fn tendency(misses: [Miss], part: Part) -> Tendency {
  require misses.size > 0

  complaints = misses.filter_map(miss => miss.complaint(part))
  counted =
    complaints.map(complaint => (complaint, Int(complaints.count(other => other == complaint))))
  Tendency {
    average_points: misses.sum(miss => miss.points_of(part).abs()) / F64(misses.size),
    usual: counted.max_by(((_, times)) => times),
  }
}
