import icons { Icon }
import ../drill/entry { Entry }
import ../drill/fault { Fault }
import ../drill/habits { rounds_remembered }
import ./words { fault_name }

// One fault's name, with a mark for each of the latest rounds that tested for it.
pub view HabitMarks(log: [Entry], fault: Fault) {
  record = habits.record(log, fault)

  <div class="habit" data-fault={fault.name}>
    <span>{fault_name(fault)}</span>
    if habits.is_habit(log, fault) { <span class="badge warning">"Habit"</span> }
    <span
      class="marks"
      role="img"
      aria-label="{habits.recent_slips(log, fault)} of the last {record.size}"
    >
      for at in 0..rounds_remembered {
        match record.get(at) {
          some(true) => <i class="slip"><Icon name={icons.x}/></i>
          some(false) => <i class="clean"><Icon name={icons.check}/></i>
          none => <i></i>
        }
      }
    </span>
  </div>
}
