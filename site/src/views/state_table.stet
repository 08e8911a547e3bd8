// The diagram as a table, with a cell for what each state does with each event.
import fields
import extra/data_table
import widgets/menus
import ../rules/findings { Trigger }
import ../rules/machine { StateId, arrows_for }
import ../state/analysis
import ../state/document
import ../state/editor

data StateRow { id: StateId, name: Text }
StateRow is fields.Fields

pub view StateTable() {
  // The prefix keeps an event called "name" apart from the first column.
  live columns = [data_table.column("name", "State", width: 110, cell_class: "wrap")]
    + document.current.events().map(
      event => data_table.column(
        "on {event}",
        event,
        width: 124,
        cell_class: "wrap",
        has_data: false,
      )
    )
  live rows = document.current.states.map((id, state) => StateRow { id, name: state.name })
  live table = data_table.table(@rows, row => "{row.id}", @columns, is_paged: false)

  <section class="state-table">
    <p class="muted">
      "What each state does with each event. Click a cell to change it, and scroll for more events."
    </p>
    <data_table.Table
      table={@table}
      label="States and events"
      empty="There are no states yet."
      cards={false}
      class="pin-first"
    >
      view cell(row, field) {
        if field.strip_prefix("on ") is some(event) {
          <Cell trigger={Trigger { state: row.id, event }}/>
        } else {
          <b>{row.name}</b>
        }
      }
    </data_table.Table>
  </section>
}

view Cell(trigger: Trigger) {
  arrows = arrows_for(document.arrows, trigger.state, trigger.event)

  if arrows.is_empty() { <EmptyCell trigger={trigger}/> }
  for arrow in arrows {
    <button
      class="plain entry"
      class.conflict={arrows.size > 1}
      on.click={editor.begin_editing(:arrow(arrow.id))}
    >
      "{arrow.response} "
      <small>"→ {document.current.name_of(arrow.to)}"</small>
    </button>
  }
}

view EmptyCell(trigger: Trigger) {
  live is_flagged = analysis.gaps_by_state.get(trigger.state)?.has(trigger) else false
  live status = if @is_flagged { "unhandled" } else { "ignored" }

  <menus.Menu
    class="plain entry vacant"
    class.gap={@is_flagged}
    aria-label="{trigger.event} in {document.current.name_of(trigger.state)}: {@status}"
  >
    view label() { {@status} }
    <menus.MenuItem on.click={editor.begin_handling(trigger)}>"Draw its arrow"</menus.MenuItem>
    <menus.MenuItem on.click={editor.set_ignored([trigger], @is_flagged)}>
      if @is_flagged { "Ignore it on purpose" } else { "Flag it as unhandled" }
    </menus.MenuItem>
  </menus.Menu>
}
