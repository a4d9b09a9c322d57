import ../crew/refusal { Refusal }

// A field for a painter's name. The caller tries the name, and passes back any refusal.
pub view NameForm(label: Str, accept: Str, refusal: Refusal?, on.name: Text, children: view(), first: Str = "") {
  var typed: Text = first

  <form data-never-store="" on.submit={on.name(@typed)}>
    <label>
      {label}
      <input autocomplete="off" aria-invalid={refusal is not none} value={edit @typed}/>
    </label>
    <div class="row">
      <button class="primary">{accept}</button>
      children()
    </div>
    if refusal is some(why) { <p class="refusal danger" role="alert">{why.reason}</p> }
  </form>
}
