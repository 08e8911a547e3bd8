// The diagram as a table, with a cell for what each state does with each event.
import fields
import icons { Icon }
import extra/data_table
import widgets/menus
import ../drawing/lettering { Font }
import ../rules/findings { Trigger }
import ../rules/machine { StateId, arrows_for }
import ../state/analysis
import ../state/document
import ../state/editor

const event_width = 124

// The names stay in view as the table scrolls, so they take under half of it on a phone.
const min_name_width = 110
const max_name_width = 164
const name_padding = 26.0

data StateRow { id: StateId, name: Text }
StateRow is fields.Fields

pub view StateTable() {
  live name_width = width_for_names()
  live events = document.current.events()

  // An event's column goes by its position, so that it keeps the focus when the event is renamed.
  live columns = [data_table.column("name", "State", width: @name_width, cell_class: "wrap")]
    + List.filled_by(
      @events.size,
      at => data_table.column(
        "{at}",
        @events[at],
        width: event_width,
        cell_class: "wrap",
        has_data: false,
      ),
    )
  live rows = document.current.states.map((id, state) => StateRow { id, name: state.name })
  live table = data_table.table(@rows, row => "{row.id}", @columns, is_paged: false)

  <section class="state-table">
    <p class="muted">
      "What each state does with each event. Click a cell to change it, or a pencil to rename an "
      "event. Scroll for more events."
    </p>
    <data_table.Table
      table={@table}
      label="States and events"
      empty="There are no states yet."
      cards={false}
      class="pin-first"
    >
      view header(index, column) {
        if column.field == "name" {
          <data_table.Header table={@table} index={index} column={column}/>
        } else {
          <EventHeader name={column.label}/>
        }
      }

      view cell(row, field) {
        if field == "name" {
          <b class="state-name">{row.name}</b>
        } else if field.to_int() is some(at) and @events.get(at) is some(event) {
          <Cell trigger={Trigger { state: row.id, event }}/>
        }
      }
    </data_table.Table>
  </section>
}

// It's wide enough for each word of every name, if it can be. A word that's wider is broken.
fn width_for_names() -> data_table.Width {
  words =
    document.current.states.values().flat_map(state => state.name.words().map(word => "{word}"))
  (Font.state.width_of(words) + name_padding).to_int_clamped(min_name_width, max_name_width)
}

view EventHeader(name: Str) {
  <th scope="col" aria-label={name} style.width="{event_width}px">
    <div class="event-name">
      <span title={name}>{name}</span>
      <button
        class="ghost icon small"
        aria-label="Rename event {name}"
        data-tip="Rename event"
        on.click={editor.open(:event(name))}
      >
        <Icon name={icons.pencil}/>
      </button>
    </div>
  </th>
}

view Cell(trigger: Trigger) {
  arrows = arrows_for(document.arrows, trigger.state, trigger.event)

  if arrows.is_empty() { <EmptyCell trigger={trigger}/> }
  for arrow in arrows {
    <button
      class="plain entry"
      class.conflict={arrows.size > 1}
      on.click={editor.begin_editing(:arrow(arrow.id))}
    >
      "{arrow.response} "
      <small>"→ {document.current.name_of(arrow.to)}"</small>
    </button>
  }
}

view EmptyCell(trigger: Trigger) {
  live is_flagged = analysis.flagged_by_state.get(trigger.state)?.has(trigger) else false
  live status = if @is_flagged { "unhandled" } else { "ignored" }

  <menus.Menu
    class="plain entry vacant"
    class.flagged={@is_flagged}
    aria-label="{trigger.event} in {document.current.name_of(trigger.state)}: {@status}"
  >
    view label() { {@status} }
    <menus.MenuItem on.click={editor.begin_handling(trigger)}>"Draw its arrow"</menus.MenuItem>
    <menus.MenuItem on.click={editor.set_ignored([trigger], @is_flagged)}>
      if @is_flagged { "Ignore it on purpose" } else { "Flag it as unhandled" }
    </menus.MenuItem>
  </menus.Menu>
}
