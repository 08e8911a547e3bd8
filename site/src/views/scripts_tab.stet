// The numbered test scripts, with the open one's steps and its replay.
import icons { Icon }
import extra/data_table
import widgets/menus
import ../rules/machine { Arrow }
import ../rules/moves { Script }
import ../rules/sheet { Step, ends_of, steps_of }
import ../state/document
import ../state/replay
import ../state/scripts { Length }
import ../state/spotlight
import ../state/transfer
import ./leads_to { LeadsTo }
import ./thorough_summary { ThoroughSummary, ThoroughSwitch }
import ./tools { IconButton }

// There can be thousands of Thorough scripts, and drawing them all would slow every edit and drag.
const max_drawn_at_once = 200

pub view ScriptsTab() {
  <ThoroughSwitch/>
  if scripts.outcome is :blocked(route) and route.last() is some(arrow) {
    <Blocked arrow={arrow}/>
  } else if scripts.all.is_empty() {
    <p class="empty">"Draw an arrow out of the start, and its test script will appear here."</p>
  } else {
    <Coverage/>
    if scripts.outcome is :thorough(suite) { <ThoroughSummary suite={suite}/> }
    <div class="row options"><LengthPicker/><ExportMenu/></div>
    <ol class="scripts">
      if scripts.outcome is :thorough(_) and scripts.all.size > max_drawn_at_once {
        for index, script in scripts.all key index row_height 72 {
          <ScriptCard index={index} script={script}/>
        }
      } else {
        for index, script in scripts.all key index { <ScriptCard index={index} script={script}/> }
      }
    </ol>
  }
}

view Blocked(arrow: Arrow) {
  <div class="finding conflict">
    <h2>"A conflict is holding up the scripts"</h2>
    <p>
      <b>{document.current.name_of(arrow.from)}</b>
      " has more than one arrow for "
      <b>{arrow.event}</b>
      ", so no script could promise what happens there."
    </p>
    <button on.click={spotlight.show_tab(:problems)}>"Resolve the conflict"</button>
  </div>
}

view Coverage() {
  (covered, total) = (scripts.covered_count, document.arrows.size)
  step_count = scripts.all.sum(script => script.size)

  <div class="coverage">
    <h2>"{covered} of {total.with_noun("arrow", "arrows")} covered"</h2>
    <p class="muted">
      "{scripts.all.size.with_noun("script", "scripts")}, {step_count.with_noun("step", "steps")}"
    </p>
    <progress aria-label="Arrows covered" value={covered} max={total}></progress>
    if covered < total { <small>"The rest can't be reached from the start."</small> }
  </div>
}

view LengthPicker() {
  exception = if scripts.outcome is :thorough(_) {
    "something takes more to send or catch"
  } else {
    "an arrow is farther than that"
  }

  <div class="segmented" role="group" aria-label="Script length">
    for length in Length.all {
      <button
        aria-pressed={scripts.length == length}
        data-tip="Up to {length.max_steps} steps, unless {exception}"
        on.click={scripts.set_length(length)}
      >
        {length.label}
      </button>
    }
  </div>
}

view ExportMenu() {
  <menus.Menu>
    view label() { <Icon name={icons.download}/>"Export" }
    <menus.MenuItem on.click={transfer.copy_checklist()}>"Copy as a checklist"</menus.MenuItem>
    <menus.MenuItem on.click={transfer.download_checklist()}>"Download Markdown"</menus.MenuItem>
    <menus.MenuItem on.click={transfer.download_spreadsheet()}>"Download CSV"</menus.MenuItem>
  </menus.Menu>
}

view ScriptCard(index: Int, script: Script) {
  is_open = scripts.open_index == index

  <li class="script" class.open={is_open}>
    <button class="plain heading" aria-expanded={is_open} on.click={scripts.toggle(index)}>
      <span class="ordinal">"{index + 1}"</span>
      <strong>
        if ends_of(document.current, script) is some((from, to)) { <LeadsTo from={from} to={to}/> }
      </strong>
      <small>{script.size.with_noun("step", "steps")}</small>
      if not is_open {
        <small class="events">{script.map(step => step.event).join(" › ")}</small>
      }
    </button>
    if is_open {
      <Replay/>
      <StepTable steps={steps_of(document.current, script)}/>
    }
  </li>
}

view StepTable(steps: List<Step>) {
  live columns = [
    data_table.column("number", "#", sortable: false, width: 48),
    data_table.column("event", "Send", sortable: false, width: 96, cell_class: "wrap"),
    data_table.column("response", "Expect", sortable: false, cell_class: "wrap"),
    data_table.column("next", "Then in", sortable: false, cell_class: "wrap"),
  ]
  live table = data_table.table(steps, step => "{step.number}", @columns, is_paged: false)

  <data_table.Table table={@table} label="Steps" cards={false} class="compact">
    view cell(step, field) {
      if field == "number" {
        <button
          class="plain row-link"
          aria-label="Go to step {step.number}"
          aria-current={if step.number == replay.steps_taken { some("step") } else { none }}
          on.click={replay.go_to_step(step.number)}
        >
          "{step.number}"
        </button>
      } else {
        {@table.cell_text(step, field)}
        if field == "response" and step.is_ignored {
          " " <small class="on-purpose">"ignored on purpose"</small>
        }
      }
    }
  </data_table.Table>
}

view Replay() {
  taken = replay.steps_taken
  state = document.current.name_of(replay.reached else return)

  <div class="replay">
    <button class="primary" on.click={replay.play_or_pause()}>
      if replay.is_playing {
        <Icon name={icons.pause}/>"Pause"
      } else {
        <Icon name={icons.play}/>"Replay"
      }
    </button>
    <IconButton label="Previous step" disabled={taken == 0} on.click={replay.go_to_step(taken - 1)}>
      <Icon name={icons.chevron_left}/>
    </IconButton>
    <IconButton
      label="Next step"
      disabled={taken == scripts.open.size}
      on.click={replay.go_to_step(taken + 1)}
    >
      <Icon name={icons.chevron_right}/>
    </IconButton>
    <p role="status">
      if taken == 0 { "Start in " } else { "Now in " } <b>{state}</b>
    </p>
  </div>
}
