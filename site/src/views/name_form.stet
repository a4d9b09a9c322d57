import widgets/dialog
import ../crew/refusal { Refusal }

// A field for a painter's name, which starts with `first`. The caller tries the name, and passes
// back any refusal.
pub view NameForm(
  label: Str,
  accept: Str,
  refusal: Refusal?,
  on.name: Text,
  children: view(),
  first: Str = "",
) {
  var typed: Text = first

  <form data-never-store="" on.submit={on.name(@typed)}>
    <label>
      {label}
      <input autocomplete="off" aria-invalid={refusal is not none} value={edit @typed}/>
    </label>
    <div class="row">
      <button class="primary">{accept}</button>
      children()
    </div>
    <Reason refusal={refusal}/>
  </form>
}

pub view Reason(refusal: Refusal?) {
  if refusal is some(why) { <p class="refusal danger" role="alert">{why.reason}</p> }
}

pub view NameDialog(
  title: Str,
  accept: Str,
  refusal: Refusal?,
  first: Str,
  on.name: Text,
  on.close,
) {
  <dialog.Dialog class="stack" aria-label={title} on.close={on.close()}>
    <h2>{title}</h2>
    <NameForm label="Name" accept={accept} refusal={refusal} first={first} on.name={on.name(value)}>
      <button type="button" on.click={on.close()}>"Cancel"</button>
    </NameForm>
  </dialog.Dialog>
}
