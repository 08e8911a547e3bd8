import ./findings { Trigger }
import ./samples { arrows_of }

// States 1 to 3 are rows 0 to 2. The events are pay and refund.
fn shop(ignored: [Trigger]) -> Grid {
  arrows = arrows_of([(1, "pay", "receipt", 2), (2, "refund", "money back", 3)])
  Grid(arrows, ignored, [1, 2, 3], ["pay", "refund"])
}

fn events_to_expose(grid: Grid, fault: Fault) -> Text? {
  path = try fault.shortest_exposure(grid, 0, 0)
  expect fault.exposed_after(grid, 0, path) == path.size
  expect fault.exposed_after(grid, 0, path[..path.size - 1]) is none
  path.map(step => grid.move_at(step).event).join(" ")
}

test "a wrong response is exposed by sending its event, and a wrong turn by what comes after" {
  expect events_to_expose(shop([]), Fault { from: 0, event: 0, to: none }) == "pay"
  expect events_to_expose(shop([]), Fault { from: 0, event: 0, to: 2 }) == "pay refund"
}

test "an ignored event may be sent to expose a wrong turn, but a flagged one may not" {
  back_to_open = Fault { from: 1, event: 1, to: 0 }
  expect events_to_expose(shop([]), back_to_open) is none
  expect events_to_expose(shop([Trigger { state: 3, event: "pay" }]), back_to_open)
    == "pay refund pay"
}

test "a silent arrow and no arrow can't be told apart" {
  arrows =
    arrows_of([(1, "go", "ok", 2), (2, "wait", "No Response", 2), (2, "go", "no response", 3)])
  grid = Grid(arrows, [], [1, 2, 3], ["go", "wait"])
  expect events_to_expose(grid, Fault { from: 0, event: 0, to: 2 }) is none
}

test "a feature takes its wrong turn every time, even where that hides it" {
  arrows = arrows_of([
    (1, "a", "-", 2), (2, "a", "-", 3), (3, "a", "-", 3), (1, "b", "-", 1), (3, "b", "-", 3),
  ])
  grid = Grid(arrows, [], [1, 2, 3], ["a", "b"])

  // Without the fault, "a b" would tell state 1 from state 2. With it, the feature never leaves 1.
  expect Fault { from: 2, event: 0, to: 2 }.shortest_exposure(grid, 1, 0)?.size == 2
  expect events_to_expose(grid, Fault { from: 0, event: 0, to: 0 }) is none
}
