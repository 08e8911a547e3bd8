fn numbered(numbers: [Int]) -> List<StepNumber> { numbers.map(number => StepNumber { number }) }

fn on_a_label(numbers: [Int]) -> Text { label_text(numbered(numbers)) }
fn in_a_box(numbers: [Int]) -> Text { box_text(numbered(numbers)) }

test on_a_label {
  [2]          => "2"
  [1, 2, 3]    => "1, 2, 3"
  [1, 3, 5, 7] => "1, 3, 5…"
}

test in_a_box {
  [2]                            => "2"
  [1, 2, 4, 5, 7, 8]             => "1, 2, 4, 5, 7, 8"
  [1, 2, 3, 5, 6, 7, 8]          => "1–3, 5–8"
  [100, 101, 102, 110, 120, 130] => "100–102, 110…"
}

type Number = Int where 1 <= it <= 999
type Width = Int where 20 <= it <= 400

test "a label's tag stays in its room, however many steps take its arrow" (
  numbers: List<Number>,
  width: Width,
) {
  label = Frame { center: Point { x: 0.0, y: 0.0 }, width: F64(width), height: 40.0 }
  expect tag_room(label).holds(steps_on_label(label, numbered(numbers)).frame)
}
