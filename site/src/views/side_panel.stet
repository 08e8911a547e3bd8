// The panel beside the diagram, with what the page has worked out about it.
import widgets/tabs
import ../state/analysis
import ../state/comparison
import ../state/scripts
import ../state/spotlight { Tab }
import ./compare_tab { CompareTab }
import ./problems_tab { ProblemsTab }
import ./scripts_tab { ScriptsTab }

pub view SidePanel() {
  <aside class="panel" aria-label="Test plan">
    <tabs.Tabs
      id="plan"
      aria-label="Test plan"
      items={Tab.all}
      selected={spotlight.tab}
      on.select={spotlight.show_tab(value)}
    >
      view label(tab) { "{tab.label} " <Count tab={tab}/> }
    </tabs.Tabs>
    <tabs.Panel id="plan" key={spotlight.tab}>
      match spotlight.tab {
        :scripts => <ScriptsTab/>
        :problems => <ProblemsTab/>
        :compare => <CompareTab/>
      }
    </tabs.Panel>
  </aside>
}

view Count(tab: Tab) {
  match tab {
    :scripts => <span class="badge">"{scripts.all.size}"</span>
    :compare => <span class="badge">"{comparison.groups.size}"</span>
    :problems => <span class="badge" class.warning={analysis.problem_count > 0}>
      "{analysis.problem_count}"
    </span>
  }
}
