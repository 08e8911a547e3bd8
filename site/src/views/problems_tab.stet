// The conflicts, flagged events and cut-off states, each with the ways to put it right.
import icons { Icon }
import ../rules/findings { Trigger }
import ../rules/machine { StateId, arrows_for }
import ../state/analysis
import ../state/document
import ../state/editor { ArrowForm }
import ./leads_to { LeadsTo }

pub view ProblemsTab() {
  if analysis.problem_count == 0 {
    <div class="empty">
      <Icon name={icons.circle_check}/>
      <h2>"Nothing to flag"</h2>
      <p>
        "Every state can be reached, and has one arrow for each event or ignores it on purpose."
      </p>
    </div>
  }
  for conflict in analysis.conflicts key conflict { <ConflictCard conflict={conflict}/> }
  for state in analysis.unreachable { <UnreachableCard state={state}/> }
  for state, flagged in analysis.flagged_by_state key state {
    <FlagsCard state={state} flagged={flagged}/>
  }
}

view ConflictCard(conflict: Trigger) {
  rivals = arrows_for(document.arrows, conflict.state, conflict.event)

  <section class="finding conflict">
    <h2>
      "{document.current.name_of(conflict.state)} has {rivals.size} arrows for “{conflict.event}”"
    </h2>
    <p class="muted">"Keep one, or give each an event of its own that says when it applies."</p>
    for arrow in rivals {
      next = document.current.name_of(arrow.to)
      outcome = "{arrow.response} → {next}"
      <div class="choice">
        <span><LeadsTo from={arrow.response} to={next}/></span>
        <button
          class="small"
          aria-label="Edit {outcome}"
          on.click={editor.begin_editing(:arrow(arrow.id))}
        >
          "Edit"
        </button>
        <button
          class="small"
          aria-label="Delete {outcome}"
          on.click={editor.remove(:arrow(arrow.id))}
        >
          "Delete"
        </button>
      </div>
    }
  </section>
}

view UnreachableCard(state: StateId) {
  name = document.current.name_of(state)
  start = document.start else return

  <section class="finding">
    <h2>"{name} can't be reached"</h2>
    <div class="choice">
      <p class="muted">"No script can test it."</p>
      <button
        class="small"
        aria-label="Draw arrow to {name}"
        on.click={editor.open(:arrow(ArrowForm { from: start, to: state }))}
      >
        "Draw arrow"
      </button>
      <button class="small" aria-label="Delete {name}" on.click={editor.remove(:state(state))}>
        "Delete"
      </button>
    </div>
  </section>
}

view FlagsCard(state: StateId, flagged: [Trigger]) {
  name = document.current.name_of(state)

  <section class="finding flagged">
    <div class="choice">
      <h2>"{name} doesn't handle {flagged.size.with_noun("event", "events")}"</h2>
      if flagged.size > 1 {
        <button
          class="small ghost"
          aria-label="Ignore all in {name}"
          on.click={editor.set_ignored(flagged, true)}
        >
          "Ignore all"
        </button>
      }
    </div>
    for flag in flagged key flag.event {
      <div class="choice">
        <span>{flag.event}</span>
        <button
          class="small"
          aria-label="Draw arrow for {flag.event} in {name}"
          on.click={editor.begin_handling(flag)}
        >
          "Draw arrow"
        </button>
        <button
          class="small"
          aria-label="Ignore {flag.event} in {name}"
          data-tip="It's meant to do nothing here"
          on.click={editor.set_ignored([flag], true)}
        >
          "Ignore"
        </button>
      </div>
    }
  </section>
}
