// The Crew screen, which lists the painters and is where they come, go and take turns.
import fields
import extra/data_table { column }
import widgets/dialog
import widgets/toasts
import ../crew/crew { Painter, largest_crew }
import ../crew/refusal { Refusal }
import ../drill/fault { Fault }
import ../drill/habits
import ../drill/history
import ../drill/progress { Progress }
import ../painter
import ../warnings { damage_warning }
import ./file_loader { FileLoader }
import ./name_form { NameDialog, NameForm }
import ./words { fault_name }

// `on.choose` is sent when it has become someone's turn.
pub view Roster(on.choose) {
  var refusal: Refusal? = none

  fn add(name: Str) {
    painter.add(name, Progress()) catch why {
      @refusal = why
      return
    }

    on.choose()
  }

  <div class="screen">
    <hgroup>
      <h2>"Your crew"</h2>
      <p>
        if painter.current is none {
          "This tab's painter has been removed. Choose who paints next."
        } else {
          "Up to {largest_crew} painters can share this device, each with a wall and habits of their own."
        }
      </p>
    </hgroup>
    for member in painter.everyone.painters {
      if damage_warning(member) is some(text) { <p class="alert warning">{text}</p> }
    }
    <div class="sheet" tabindex="-1"><Members on.choose={on.choose()}/></div>
    <section class="sheet">
      <NameForm
        label="New painter's name"
        accept="Add painter"
        refusal={@refusal}
        on.name={add(value)}
      />
      <FileLoader on.add={on.choose()}/>
    </section>
  </div>
}

data Line { key: Text, name: Text, habits: List<Text>, matched: Text, at_once: Int, dumped: Int }

pub Line is fields.Fields

fn line_for(member: Painter) -> Line {
  log = member.save.progress.log
  totals = history.totals(log)
  Line {
    key: member.id.key(:name),
    name: member.name,
    habits: Fault.all
      .filter(fault => habits.is_habit(log, fault))
      .map(fault => "{fault_name(fault)}"),
    matched: "{totals.matched} of {totals.rounds}",
    at_once: totals.at_once,
    dumped: totals.dumped,
  }
}

view Members(on.choose) {
  live columns = [
    column("name", "Painter", sortable: false),
    column("habits", "Habits", sortable: false),
    column("matched", "Patches matched", sortable: false, numeric: true),
    column("at_once", "At the first call", sortable: false),
    column("dumped", "Scoops dumped", sortable: false),
    data_table.Column { ..data_table.actions_column("Actions"), width: none },
  ]
  live table = data_table.table(painter.everyone.painters.map(line_for), line => line.key, @columns)

  <data_table.Table table={@table} label="Painters">
    view cell(line, field) {
      member = painter.everyone.painters.first_where(it => it.id.key(:name) == line.key) else return
      match field {
        "name" => {
          <b class="name">{line.name}</b>
          if painter.turn == member.id { " " <span class="badge primary">"Painting"</span> }
        }
        "habits" => <span class="habits">
          for habit in line.habits { <span class="badge warning">{habit}</span> }
          if line.habits.is_empty() { <span class="muted">"No habit"</span> }
        </span>
        "actions" => <Actions member={member} on.choose={on.choose()}/>
        else => "{@table.cell_text(line, field)}"
      }
    }
  </data_table.Table>
}

view Actions(member: Painter, on.choose) {
  var is_renaming = false

  fn ask_to_remove() {
    detail = "This erases {member.name}'s wall, habits and logbook from this device."
    if await dialog.confirm(
      "Remove {member.name}?",
      detail: detail,
      accept: "Remove",
      is_destructive: true,
    ) {
      painter.remove(member.id) catch why { toasts.show(why.reason, kind: :error) }
    }
  }

  <div class="actions">
    <button
      class="small"
      aria-label="Switch to {member.name}"
      on.click={if painter.choose(member.id) { on.choose() }}
    >
      "Switch to"
    </button>
    <button class="ghost small" aria-label="Rename {member.name}" on.click={@is_renaming = true}>
      "Rename"
    </button>
    <button
      class="ghost small"
      aria-label="Save {member.name} to a file"
      on.click={painter.save_to_file(member.id)}
    >
      "Save to file"
    </button>
    <button
      class="ghost small"
      aria-label="Remove {member.name}"
      disabled={not painter.everyone.can_lose_one()}
      on.click={await ask_to_remove()}
    >
      "Remove"
    </button>
  </div>
  if @is_renaming {
    <Renaming key={member.id} member={member} on.close={@is_renaming = false}/>
  }
}

view Renaming(member: Painter, on.close) {
  var refusal: Refusal? = none

  fn rename(name: Str) {
    painter.rename(member.id, name) catch why {
      @refusal = why
      return
    }

    on.close()
  }

  <NameDialog
    title="Rename {member.name}"
    accept="Save name"
    refusal={@refusal}
    first={member.name}
    on.name={rename(value)}
    on.close={on.close()}
  />
}
