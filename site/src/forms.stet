// The parts that the forms share.
import editing { Draft }
import widgets/dialog
import ../../share/tags { TagRange }

// An input and its label. If what's typed is refused, Stet puts the reason after the label, inside
// the div.
pub view Field(label: Str, ...input) {<div><label>{label} <input .../></label></div>}

pub view FormDialog(title: Str, on.close, children: view()) {
  <dialog.Dialog aria-label={title} on.close={on.close()}>
    <h2>{title}</h2>
    children()
  </dialog.Dialog>
}

pub view FormButtons(accept: Str, is_destructive: Bool = false, on.cancel) {
  <footer>
    <button type="button" on.click={on.cancel()}>"Cancel"</button>
    <button class={if is_destructive { "danger" } else { "primary" }}>
      {accept}
    </button>
  </footer>
}

pub view TagFields(edit range: Draft<TagRange>) {
  <div class="fields">
    <Field label="First tag" inputmode="numeric" value={edit @range.first} required/>
    <Field label="Last tag" inputmode="numeric" value={edit @range.last} required/>
  </div>
}
