// Diagrams to start from. The first two have flaws left in, for the page to find.
import ./diagram { Diagram, Spot }
import ./findings { flagged }

pub table Example | title: Str {
  order           | "Online order"
  sign_in         | "Sign-in lockout"
  turnstile       | "Turnstile"
}

pub fn Example.diagram(self) -> Diagram {
  var diagram = match self {
    :order => order()
    :sign_in => sign_in()
    :turnstile => turnstile()
  }

  diagram.retitle(@title)
  diagram
}

fn order() -> Diagram {
  states = [
    ("Basket", 0, 0),
    ("Awaiting payment", 340, 0),
    ("Payment failed", 660, 220),
    ("Paid", 340, 220),
    ("Shipped", 0, 220),
    ("Delivered", 0, 440),
    ("Refunded", 340, 440),
    ("Cancelled", 660, 0),
  ]

  arrows = [
    ("Basket", "add item", "total updated", "Basket"),
    ("Basket", "check out", "card requested", "Awaiting payment"),
    ("Awaiting payment", "pay", "receipt sent", "Paid"),
    ("Awaiting payment", "decline", "retry offered", "Payment failed"),
    ("Awaiting payment", "cancel", "stock released", "Cancelled"),
    ("Payment failed", "decline", "retry offered", "Payment failed"),
    ("Payment failed", "pay", "receipt sent", "Paid"),
    ("Payment failed", "cancel", "stock released", "Cancelled"),
    ("Paid", "ship", "tracking sent", "Shipped"),
    ("Paid", "cancel", "money returned", "Refunded"),
    ("Shipped", "deliver", "review invited", "Delivered"),
    ("Delivered", "send back", "money returned", "Refunded"),
  ]

  build(states, arrows, [("Paid", "pay"), ("Shipped", "cancel"), ("Shipped", "send back")])
}

fn sign_in() -> Diagram {
  states = [
    ("Signed out", 0, 0),
    ("One strike", 340, 0),
    ("Two strikes", 680, 0),
    ("Locked", 340, -220),
    ("Signed in", 340, 260),
    ("Suspended", 0, -220),
  ]

  arrows = [
    ("Signed out", "bad password", "try again", "One strike"),
    ("One strike", "bad password", "try again", "Two strikes"),
    ("Two strikes", "bad password", "account locked", "Locked"),
    ("Two strikes", "bad password", "try again", "Two strikes"),
    ("Signed out", "good password", "welcome", "Signed in"),
    ("One strike", "good password", "welcome", "Signed in"),
    ("Two strikes", "good password", "welcome", "Signed in"),
    ("Signed in", "sign out", "goodbye", "Signed out"),
    ("Locked", "reset", "link emailed", "Signed out"),
    ("Suspended", "reset", "call support", "Suspended"),
  ]

  build(states, arrows, [("Locked", "good password")])
}

fn turnstile() -> Diagram {
  arrows = [
    ("Locked", "coin", "unlocks", "Unlocked"),
    ("Locked", "push", "holds firm", "Locked"),
    ("Unlocked", "coin", "coin returned", "Unlocked"),
    ("Unlocked", "push", "turns and locks", "Locked"),
  ]

  build([("Locked", 0, 0), ("Unlocked", 400, 0)], arrows, [])
}

// Every unhandled event is marked as ignored on purpose, apart from those that are `overlooked`.
fn build(
  states: [(Str, Int, Int)],
  arrows: [(Str, Str, Str, Str)],
  overlooked: [(Str, Str)],
) -> Diagram {
  var diagram = Diagram()
  for (name, x, y) in states {
    _ = diagram.add_state(name, Spot { x: i32(x), y: i32(y) }) catch _ {
      panic("an example's states have their own names")
    }
  }

  for (from, event, response, to) in arrows {
    diagram.connect(from, event, response, to) catch _ { panic("an example's arrows are complete") }
  }

  for flag in flagged(diagram) {
    is_overlooked =
      overlooked.any(((name, event)) => name == diagram.name_of(flag.state) and event == flag.event)
    diagram.set_ignored(flag.state, flag.event, not is_overlooked)
  }

  diagram
}
