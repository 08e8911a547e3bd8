// The switch for Thorough scripts, and what those try, catch and miss.
import ../rules/grid { max_events, max_states }
import ../rules/misses { Miss }
import ../rules/thorough { Suite }
import ../state/analysis
import ../state/document
import ../state/scripts
import ../state/spotlight

pub view ThoroughSwitch() {
  <div class="thorough-switch">
    <label>
      <input
        type="checkbox"
        role="switch"
        aria-describedby="thorough-hint"
        checked={scripts.is_thorough}
        on.change={scripts.set_thorough(checked)}
      />
      "Thorough"
    </label>
    <small id="thorough-hint" class="muted">"Try ignored events, and catch wrong turns"</small>
  </div>
  if scripts.is_too_large {
    <p class="alert warning" role="status">
      "This diagram is too large for Thorough, so these are the ordinary scripts. "
      "The limit is {max_states} reachable states and {max_events} events."
    </p>
  }
}

pub view ThoroughSummary(suite: Suite) {
  flagged = analysis.reachable_flag_count
  total = suite.caught.size + suite.missed.size

  <ul class="tallies">
    <li>
      <span>"{scripts.ignored_count.with_noun("ignored event", "ignored events")} tried"</span>
    </li>
    <li>
      <span>"{flagged.with_noun("flagged event", "flagged events")} not tried"</span>
      if flagged > 0 {
        <button class="link" on.click={spotlight.show_tab(:problems)}>"See Problems"</button>
      }
    </li>
    <li>
      <span data-tip="A wrong turn gives the right response, but leads to the wrong state">
        "{suite.caught.size.with_commas()} of {total.with_noun("wrong turn", "wrong turns")} caught"
      </span>
    </li>
  </ul>
  if not scripts.missed.is_empty() {
    <details class="misses" open>
      <summary>"{suite.missed.size.with_commas()} can't be caught"</summary>
      <ul tabindex="0" aria-label="Wrong turns that can't be caught">
        for miss in scripts.missed key (miss.right, miss.wrong) { <MissEntry miss={miss}/> }
      </ul>
    </details>
  }
}

view MissEntry(miss: Miss) {
  <li>
    <span>
      <b>{document.current.name_of(miss.wrong)}</b>
      " in place of "
      <b>{document.current.name_of(miss.right)}</b>
    </span>
    <small class="muted">
      "{miss.count.with_noun("wrong turn", "wrong turns")}. {miss.reason.words}"
    </small>
  </li>
}
