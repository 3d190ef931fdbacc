import ./notation
import ./samples { a, b }
import ./show { Show }

fn ann_and_bob() -> Show {
  var show = Show()
  _ = show.enter("ann")
  _ = show.enter("bob")
  show
}

fn View.draw_beat(edit self, edit show: Show) -> List<Text> { @draw(show.next_beat()) }

test "boats drift toward the arm that will catch them" {
  var show = ann_and_bob(), view = View()
  expect view.draw_beat(edit show) == []

  show.throw(a, b, 3)
  expect view.draw_beat(edit show)
    == ["  A ann             B bob", "  a 3B  |.........  (3)   |..a......"]
  show.throw(b, b, 10)
  expect view.draw_beat(edit show) == ["  (2)   |.........  d 10  |.a.......+"]
  expect view.draw_beat(edit show) == ["  (2)   |.........  (2)   |a.......d"]
  expect view.draw_beat(edit show) == ["  (2)   |.........  (3)   |.......d."]
}

test "a guest picks the arms to see, and can pause the chart" {
  var show = ann_and_bob(), view = View()
  show.throw(b, b, 99)
  _ = view.set(:on([a]))
  expect view.draw_beat(edit show) == []
  _ = view.set(:on([b]))
  _ = view.set(:toggle)
  expect view.draw_beat(edit show) == []
  _ = view.set(:toggle)
  expect view.draw_beat(edit show) == ["  B bob", "  (2)   |.........+"]

  for _ in 1..rows_per_heading { expect view.draw_beat(edit show).size == 1 }
  expect view.draw_beat(edit show).size == 2
}

test "a chart is turned off whether or not it's paused, and starts again with the same arms" {
  var show = ann_and_bob(), view = View()
  show.throw(b, b, 99)
  _ = view.set(:on([b]))
  if each(false, true) {
    expect view.set(:toggle) == "The chart is paused. An empty line starts it again."
  }

  expect view.set(:off) == "The chart is off. An empty line starts it again."
  expect view.draw_beat(edit show) == []
  expect view.set(:toggle) == "The chart is on."
  expect view.draw_beat(edit show) == ["  B bob", "  (2)   |.........+"]
}

test "a connecting pass of over 99 stays in its column" {
  var show = ann_and_bob(), view = View()
  for _ in 0..96 {
    show.throw(b, a, 1)
    show.scoop(b)
    _ = show.next_beat()
  }

  show.juggle(a, notation.parse("(99)", a))
  show.throw(b, a, 1)
  show.join(b, a)
  for _ in 0..99 { _ = show.next_beat() }
  expect view.draw_beat(edit show)
    == ["  A ann             B bob", "  v100B*|ab.......  x 2*  |wxcdefghi+"]
}
