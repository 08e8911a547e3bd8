import ./diagram { Spot }
import ./findings { flagged, ignored }
import ./moves { along, ignoring }
import ./planner { plan }
import ./sessions { Session }
import ./tester { follow_checklist, follow_spreadsheet }
import ./thorough { plan_thorough }

fn one_loop(event: Str, response: Str) -> Diagram {
  var diagram = Diagram()
  _ = diagram.add_state("Idle", Spot { x: 0, y: 0 })
  diagram.connect("Idle", event, response, "Idle")
  diagram
}

test "a checklist keeps labels that look like markup" {
  diagram = one_loop("<Enter>", "shows *")
  expect checklist(diagram, [diagram.arrows.map(along)]).lines() == [
    "# Test scripts for Untitled feature",
    "",
    "## Script 1: Idle → Idle",
    "",
    "Start in Idle.",
    "",
    `1. [ ] Send “\<Enter>”. Expect “shows \*”, and to be in Idle.`,
  ]
}

test "a spreadsheet keeps commas and quotes, and doesn't run formulas" {
  diagram = one_loop("=1+1", `says "hi", twice`)
  expect csv.rows(spreadsheet(diagram, [diagram.arrows.map(along)]), ',')[1]
    == ["1", "1", "Idle", "'=1+1", `says "hi", twice`, "Idle", ""]
}

test "a checklist marks an ignored step but not a silent arrow, and a spreadsheet keeps its columns" {
  diagram = one_loop("wait", "no response")
  script: Script = [along(diagram.arrows[0]), ignoring(1, "pay")]
  expect checklist(diagram, [script]).lines()[6..] == [
    "1. [ ] Send “wait”. Expect “no response”, and to be in Idle.",
    "2. [ ] Send “pay”. It's ignored on purpose. Expect “no response”, and to be in Idle.",
  ]

  expect spreadsheet(diagram, [script]).lines()[2] == "1,2,Idle,pay,no response,Idle,"
}

test "both exports replay on whatever is drawn, and cover all that can be reached" (
  session: Session,
) {
  diagram = session.diagram()
  start = diagram.start else return
  :scripts(routes) = plan(diagram.arrows, start, each(3, 200)) else return
  scripts = routes.map(route => route.map(along))
  follow_checklist(diagram, checklist(diagram, scripts))
  follow_spreadsheet(diagram, spreadsheet(diagram, scripts))
}

test "both Thorough exports replay too, and send each ignored event but no flagged one" (
  session: Session,
  ignores: [Bool; 5],
) {
  set_time_limit(120s)
  var diagram = session.diagram()
  for at, flag in flagged(diagram) {
    if ignores[at % 5] { diagram.set_ignored(flag.state, flag.event, true) }
  }

  start = diagram.start else return
  :ready(suite) = plan_thorough(diagram.arrows, ignored(diagram), start, each(3, 200)) else return
  follow_checklist(diagram, checklist(diagram, suite.scripts), is_thorough: true)
  follow_spreadsheet(diagram, spreadsheet(diagram, suite.scripts), is_thorough: true)
}
