// The dialogs in which a state or an event is named, and an arrow is labeled.
import unicode
import widgets/combobox
import widgets/dialog
import ../rules/labels { no_response }
import ../state/document
import ../state/editor { ArrowForm, StateForm }
import ./unsaved { AskBeforeLeaving }

pub view OpenForm() {
  match editor.form {
    some(:state(form)) => <StateDialog initial={form}/>
    some(:arrow(form)) => <ArrowDialog initial={form}/>
    some(:event(name)) => <EventDialog present={name}/>
    none => {}
  }
}

view StateDialog(initial: StateForm) {
  var form = copy initial
  var problem = ""

  <FormDialog
    title={if initial.id is none { "New state" } else { "Rename state" }}
    problem={@problem}
    is_changed={@form != initial}
    on.save={editor.save_state(@form) catch refusal { @problem = refusal.message }}
  >
    <label>"Name" <input autofocus autocomplete="off" value={edit @form.name}/></label>
  </FormDialog>
}

view ArrowDialog(initial: ArrowForm) {
  var form = copy initial
  var problem = ""
  live responses = Set.of(document.current.arrows.map(arrow => arrow.response)).keys()
  live knows_event = initial.id is none and not initial.event.is_empty()

  <FormDialog
    title={if initial.id is none { "New arrow" } else { "Edit arrow" }}
    problem={@problem}
    is_changed={@form != initial}
    on.save={editor.save_arrow(@form) catch refusal { @problem = refusal.message }}
  >
    <label>"From" <select value={edit @form.from}><StateOptions/></select></label>
    <Suggesting
      label="Event"
      text={edit @form.event}
      known={document.current.events()}
      is_first={not @knows_event}
    />
    <Suggesting
      label="Response"
      text={edit @form.response}
      known={@responses}
      is_first={@knows_event}
      hint="If a tester would see nothing, write “{no_response}”."
    />
    <label>
      "To"
      <select value={edit @form.to}><option value="">"A new state…"</option><StateOptions/></select>
    </label>
    if @form.to is none {
      <label>"New state's name" <input autocomplete="off" value={edit @form.new_name}/></label>
    }
  </FormDialog>
}

view EventDialog(present: Str) {
  var name: Text = present
  var problem = ""
  live count = document.arrows.count(arrow => arrow.event == present)

  <FormDialog
    title="Rename event"
    problem={@problem}
    is_changed={@name != present}
    on.save={editor.rename_event(present, @name) catch refusal { @problem = refusal.message }}
  >
    <label>
      "Name"
      <input
        autofocus
        autocomplete="off"
        aria-label="Name"
        aria-describedby="arrow-count"
        value={edit @name}
      />
      <small id="arrow-count">"{@count.with_noun("arrow has", "arrows have")} this event."</small>
    </label>
  </FormDialog>
}

pub view StateOptions() {
  for id, state in document.current.states key id { <option value={id}>{state.name}</option> }
}

// A click outside doesn't close it, since that would lose what has been typed.
view FormDialog(title: Str, problem: Str, is_changed: Bool, on.save, children: view()) {
  <dialog.AlertDialog aria-label={title} on.close={editor.close_form()}>
    <form on.submit={on.save()}>
      <h2>{title}</h2>
      children()
      if not problem.is_empty() { <p class="alert danger" role="alert">{problem}</p> }
      <footer>
        <button type="button" on.click={editor.close_form()}>"Cancel"</button>
        <button class="primary">"Save"</button>
      </footer>
    </form>
  </dialog.AlertDialog>
  <AskBeforeLeaving is_unsaved={is_changed}/>
}

// A field that offers the wordings that the diagram already uses.
view Suggesting(label: Str, edit text: Text, known: [Text], is_first: Bool, hint: Str? = none) {
  live matches =
    known.filter(other => other != @text and unicode.lower(other).contains(unicode.lower(@text)))

  <label>
    {label}
    <combobox.Combobox
      aria-label={label}
      aria-description={hint}
      autofocus={is_first}
      text={@text}
      options={@matches}
      no_options=""
      on.input={@text = value}
      on.pick={@text = value}
    >
      view row(option) { {option} }
    </combobox.Combobox>
    if hint is some(words) { <small>{words}</small> }
  </label>
}
