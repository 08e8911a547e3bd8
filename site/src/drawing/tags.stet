// The small pills on labels and boxes, most of which have the numbers of steps. This file says how
// each reads, how large it is and where it goes.
import ./geometry { Frame, Point }

// A step of the open script, such as "3", or of one state's trail in Look-alikes, such as "B1".
pub data StepNumber { number: Int, trail: Text = "" }

pub data Tag { text: Text, frame: Frame, radius: F64 }

// The sizes are in pixels, and suit the fonts in shapes.css.
table Pill | height: F64 | radius: F64 | char_width: F64 | min_width: F64 {
  on_label | 17.0        | 8.0         | 6.0             | 19.0
  in_box   | 13.0        | 6.5         | 5.6             | 0.0
}

// A label's tag laps over its edge. A box's tags are inside its outline, since an arrow may come in
// anywhere round it.
const label_overlap = 2.0
const box_inset = 2.0

// A long script may take one arrow dozens of times, so a label names only the first few.
const max_label_steps = 3

// What fits across the narrowest box. It's enough for any steps of a Medium script.
const max_box_chars = 16

// A tag is widest when its arrow is taken too often to list, by steps of three digits.
const max_label_tag_width =
  Pill.on_label.width_of(label_text(List.filled(max_label_steps + 1, StepNumber { number: 999 })))

// The steps that take an arrow stand on its label's top edge, at the left end, or in the middle if
// they're wider than the label.
pub fn steps_on_label(label: Frame, steps: [StepNumber]) -> Tag {
  text = label_text(steps)
  spare = max(label.width - Pill.on_label.width_of(text), 0.0)
  Pill.on_label.tag(text, tag_room(label).center.minus(Point { x: spare / 2.0, y: 0.0 }))
}

// A frame that has all of a label's tag, whichever script is open. The scene keeps it clear, so
// that opening a script moves nothing.
pub fn tag_room(label: Frame) -> Frame {
  Frame {
    center: Point {
      x: label.center.x,
      y: label.top() + label_overlap - Pill.on_label.height / 2.0,
    },
    width: max(label.width, max_label_tag_width),
    height: Pill.on_label.height,
  }
}

// The steps that a state ignores go above its name.
pub fn steps_in_box(box: Frame, steps: [StepNumber]) -> Tag {
  y = box.top() + box_inset + Pill.in_box.height / 2.0
  Pill.in_box.tag(box_text(steps), Point { x: box.center.x, y })
}

// The count of its flagged events goes below.
pub fn flags_in_box(box: Frame, count: Int) -> Tag {
  y = box.bottom() - box_inset - Pill.in_box.height / 2.0
  Pill.in_box.tag("{count} unhandled", Point { x: box.center.x, y })
}

// Such as "A2, B1" or "1, 3, 5…".
fn label_text(steps: [StepNumber]) -> Text { listed(names_of(steps), max_label_steps) }

// Such as "1, 2, 5–8", since a state often ignores several steps in a row.
fn box_text(steps: [StepNumber]) -> Text {
  var parts = List<Text>(), from = 0
  for at, step in steps {
    if steps.get(at + 1)?.number == step.number + 1 { continue }
    run = names_of(steps[from..at + 1])
    if run.size > 2 { parts.push("{run[0]}–{run[run.size - 1]}") } else { parts.extend(run) }
    from = at + 1
  }

  var count = parts.size
  while count > 1 and listed(parts, count).char_count() > max_box_chars { count -= 1 }
  listed(parts, count)
}

fn names_of(steps: [StepNumber]) -> List<Text> { steps.map(step => "{step.trail}{step.number}") }

// The first `count` parts, and "…" if there are more.
fn listed(parts: [Text], count: Int) -> Text {
  if parts.size > count { "{parts[..count].join(", ")}…" } else { parts.join(", ") }
}

fn Pill.width_of(self, text: Str) -> F64 {
  max(@min_width, F64(text.char_count()) * @char_width + 12.0)
}

fn Pill.tag(self, text: Str, center: Point) -> Tag {
  Tag { text, frame: Frame { center, width: @width_of(text), height: @height }, radius: @radius }
}
