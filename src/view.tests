// A Session runs the view with no terminal.
import ./samples { draw, plan_of }

fn press(edit state: App, keys: Str, size: (Int, Int) = (80, 24)) -> Text {
  var session = ui.Session.new(size)
  session.send_keys(keys, uses_alt: false)
  session.render((edit provider) => with ui.View = edit provider { show(edit state) }).text()
}

fn blank() -> App { App.new(plan_of(draw(""))) }

fn after(keys: Str) -> App {
  var state = blank()
  _ = press(edit state, keys)
  state
}

fn screen_after(keys: Str, size: (Int, Int) = (80, 24)) -> Text {
  var state = blank()
  press(edit state, keys, size)
}

test "letters and arrows both steer the pen" {
  expect after(each("eevenu", "\x1b[C\x1b[Cv\x1b[C\x1b[5~\x1b[A")).plan.job.sketch == draw("eevenu")
}

test "a step that no fitting allows is refused, and the reason lasts until the next key" {
  expect after("evn").plan.job.sketch == draw("ev") and after("evn").pen.point == 1
  expect screen_after("evn").contains("A valve needs straight pipe")
  expect not screen_after("evne").contains("A valve needs straight pipe")
}

test "a sketch that's larger than the screen follows the pen" {
  expect screen_after(each("u", "n", "w").repeat(30) + "v").contains("⋈")
}
