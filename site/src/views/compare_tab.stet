// Offers to merge the states that respond alike, and shows what tells any two others apart.
import fields
import icons { Icon }
import extra/data_table
import ../rules/labels { no_response }
import ../rules/machine { Reaction, StateId }
import ../state/comparison { Comparison }
import ../state/document
import ./forms { StateOptions }

data Sent { number: Int, event: Text }
Sent is fields.Fields

pub view CompareTab() {
  if comparison.current is some(current) {
    for group in comparison.groups key group[0] { <MergeOffer group={group}/> }
    if comparison.groups.is_empty() { <p class="muted">"There are no states to merge."</p> }
    <PairPicker a={current.a} b={current.b}/>
    <div class="verdict" role="status"><Outcome current={current}/></div>
  } else {
    <p class="empty">"Once there are two states, you can compare them here."</p>
  }
}

view MergeOffer(group: List<StateId>) {
  names = group.map(state => document.current.name_of(state))

  <section class="finding alike">
    <h2>"{names[..names.size - 1].join(", ")} and {names[names.size - 1]} respond alike"</h2>
    <p class="muted">
      if document.arrows.any(arrow => group.has(arrow.from)) {
        "No sequence of events tells them apart. "
      } else {
        "No arrow leaves them, so nothing tells them apart. "
      }
      "Merge them, or draw the difference that's missing."
    </p>
    <div class="row">
      for at, state in group key state {
        <button class="small" on.click={comparison.merge(group, state)}>
          <Icon name={icons.merge}/>"Merge into {names[at]}"
        </button>
      }
    </div>
  </section>
}

view PairPicker(a: StateId, b: StateId) {
  <section class="pair">
    <h2>"Compare any two states"</h2>
    <label class="first">
      "State A" <select value={a} on.change={comparison.choose(value, b)}><StateOptions/></select>
    </label>
    <label class="second">
      "State B" <select value={b} on.change={comparison.choose(a, value)}><StateOptions/></select>
    </label>
  </section>
}

view Outcome(current: Comparison) {
  match current.verdict {
    _ if current.a == current.b => <p>"That's the same state twice. Choose another."</p>
    :alike => <p><b>"Alike. "</b>"They respond the same to every sequence of events."</p>
    :unclear => <p>
      <b>"Can't tell yet. "</b>"A conflict hides some of what they do, so resolve that first."
    </p>
    :different(events) => {
      <p>
        <b>"Different. "</b>
        if events.size == 1 {
          "This event tells them apart."
        } else {
          "These {events.size} events tell them apart."
        }
      </p>
      <Evidence events={events} current={current}/>
    }
  }
}

view Evidence(events: [Text], current: Comparison) {
  live columns = [
    data_table.column("number", "#", sortable: false, width: 48),
    data_table.column("event", "Send", sortable: false, cell_class: "wrap"),
    data_table.column("a", "A responds", cell_class: "wrap", has_data: false),
    data_table.column("b", "B responds", cell_class: "wrap", has_data: false),
  ]

  live rows = List.filled_by(events.size, at => Sent { number: at + 1, event: events[at] })
  live table = data_table.table(@rows, row => "{row.number}", @columns, is_paged: false)

  <data_table.Table
    table={@table}
    label="Events that tell them apart"
    cards={false}
    class="compact"
  >
    view cell(row, field) {
      match field {
        "a" => <Response reactions={current.from_a} number={row.number} class="first"/>
        "b" => <Response reactions={current.from_b} number={row.number} class="second"/>
        else => "{@table.cell_text(row, field)}"
      }
    }
  </data_table.Table>
}

view Response(reactions: [Reaction], number: Int, ...span) {
  <span class.decisive={number == reactions.size} ...>
    if reactions.get(number - 1)?.seen() is some(:response(words)) {
      {words}
    } else {
      <i>{no_response}</i>
    }
  </span>
}
