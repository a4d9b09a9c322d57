// The button that adds a painter from their file.
import icons { Icon }
import uploads
import ../crew/backup { Backup }
import ../crew/refusal { Refusal }
import ../painter
import ./name_form { NameDialog, Reason }

pub view FileLoader(on.add) {
  var refusal: Refusal? = none

  // A file whose name is taken waits here for another.
  var waiting: Backup? = none

  action load(file: File) {
    skip if running

    @refusal = none
    if Backup.read((await Files.read_text(file)) else "") is some(backup) {
      if add(backup.name, backup) { await on.add() }
    } else {
      @refusal = :bad_file
    }
  }

  fn add(name: Str, backup: Backup) -> Bool {
    painter.add(name, backup.progress) catch why {
      @refusal = why
      if why == :taken_name { @waiting = backup }
      return false
    }

    true
  }

  <div class="row">
    <uploads.FileButton accept=".json" multiple={false} on.files={for file in value { load(file) }}>
      <Icon name={icons.upload}/>
      "Load a painter's file"
    </uploads.FileButton>
    <span class="muted">"It adds a painter, and never replaces one."</span>
  </div>
  if @waiting is some(backup) {
    <NameDialog
      title="Give {backup.name} another name"
      accept="Add with this name"
      refusal={@refusal}
      first={backup.name}
      on.name={if add(value, backup) { on.add() }}
      on.close={(@waiting, @refusal) = (none, none)}
    />
  } else {
    <Reason refusal={@refusal}/>
  }
}
