// The screen that lists the painter's finished rounds.
import fields
import extra/data_table { column }
import widgets/dialog
import ../crew/crew { Painter }
import ../drill/entry { Entry }
import ../drill/history { log_size }
import ../painter
import ./seam { Seam }
import ./words { capitalized, listed }

data Line {
  number: Int,
  patch: Text,
  bucket: Text,
  points: F64,
  miss: Text,
  dumped: Int,
  result: Text,
}

pub Line is fields.Fields

fn line_for(entry: Entry) -> Line {
  miss = entry.first_miss()
  Line {
    number: entry.number,
    patch: capitalized(entry.motif.noun()),
    bucket: if entry.drilled is some(drilled) { "Rescue: {drilled.name}" } else { "Fresh" },
    points: miss.points(),
    miss: if entry.is_matched_at_once() {
      "Nothing"
    } else {
      capitalized(listed(miss.complaints()))
    },
    dumped: entry.dumped,
    result: if entry.is_matched() { "Matched on call {entry.calls}" } else { "Seam left" },
  }
}

pub view Logbook(owner: Painter, on.start_over) {
  fn ask_to_start_over() {
    detail = "This erases {owner.name}'s wall, habits and logbook, and nobody else's."
    if await dialog.confirm(
      "Start {owner.name} over?",
      detail: detail,
      accept: "Erase it all",
      is_destructive: true,
    ) {
      painter.start_over(owner.id)
      await on.start_over()
    }
  }

  progress = owner.save.progress
  log = history.latest(progress.log)
  totals = history.totals(log)

  // Starting over also gives up the small bucket, which a painter may have with an empty logbook.
  is_new = log.is_empty() and progress.chosen_size() == :big and progress.round.job.size == :big

  <div class="screen">
    <header class="row">
      <hgroup>
        <h2>"Your logbook"</h2>
        <p>"It keeps the last {log_size} patches that you finish."</p>
      </hgroup>
      <button class="ghost end" disabled={is_new} on.click={await ask_to_start_over()}>
        "Start over"
      </button>
    </header>
    <dl class="stats">
      <div><dt>"Patches matched"</dt><dd>"{totals.matched} of {totals.rounds}"</dd></div>
      <div><dt>"At the first call"</dt><dd>"{totals.at_once}"</dd></div>
      <div><dt>"Scoops dumped"</dt><dd>"{totals.dumped}"</dd></div>
    </dl>
    <div class="sheet"><Lines log={log}/></div>
  </div>
}

view Lines(log: [Entry]) {
  live columns = [
    column("patch", "Patch"),
    column("number", "Round", numeric: true),
    column("bucket", "Bucket"),
    column("points", "First call", numeric: true),
    column("miss", "What was wrong"),
    column("dumped", "Dumped", numeric: true),
    column("result", "Result"),
  ]
  live table =
    data_table.table(log.map(line_for), line => "{line.number}", @columns, default_sort: "-number")

  <data_table.Table
    table={@table}
    label="Finished patches"
    empty="Finish a patch, and it will be written here."
  >
    view cell(line, field) {
      entry = log.first_where(other => other.number == line.number) else return
      match field {
        "patch" => <span class="row"><Seam miss={entry.first_miss()} width="42"/>{line.patch}</span>
        "points" => "{entry.first_miss().points_text()} off"
        else => "{@table.cell_text(line, field)}"
      }
    }
  </data_table.Table>
  if not log.is_empty() { <data_table.Footer table={@table}/> }
}
