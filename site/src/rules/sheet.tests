import ./diagram { Spot }
import ./planner { plan }
import ./sessions { Session }
import ./tester { follow_checklist, follow_spreadsheet }

fn one_loop(event: Str, response: Str) -> Diagram {
  var diagram = Diagram()
  _ = diagram.add_state("Idle", Spot { x: 0, y: 0 })
  diagram.connect("Idle", event, response, "Idle")
  diagram
}

test "a checklist keeps labels that look like markup" {
  diagram = one_loop("<Enter>", "shows *")
  expect checklist(diagram, [diagram.arrows]).lines() == [
    "# Test scripts for Untitled feature",
    "",
    "## Script 1: Idle → Idle",
    "",
    "Start in Idle.",
    "",
    `1. [ ] Send “\<Enter>”. Expect “shows \*”, and to be in Idle.`,
  ]
}

test "a spreadsheet keeps commas and quotes, and doesn't run formulas" {
  diagram = one_loop("=1+1", `says "hi", twice`)
  expect csv.rows(spreadsheet(diagram, [diagram.arrows]), ',')[1]
    == ["1", "1", "Idle", "'=1+1", `says "hi", twice`, "Idle", ""]
}

test "both exports replay on whatever is drawn, and cover all that can be reached" (
  session: Session,
) {
  diagram = session.diagram()
  start = diagram.start else return
  :scripts(scripts) = plan(diagram.arrows, start, each(3, 200)) else return
  follow_checklist(diagram, checklist(diagram, scripts))
  follow_spreadsheet(diagram, spreadsheet(diagram, scripts))
}
