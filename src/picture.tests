import ./compass { Direction }
import ./inked
import ./model { Model }
import ./samples { draw, measured, plan_of }

fn text_of(keys: Str) -> Text { Picture.of(plan_of(draw(keys))).text() }

test "a line that passes behind another is broken, and has no fitting there" {
  expect text_of("eenwss") == """
    A               D
    ○⣄⡀           ⣀⣤●⣄⡀
     ⠈⠙⠳?⣄⡀   ⢀⣤⠶⠛⠉  ⠈⠙⠳?⣄⡀ C
         ⠈⠙⠳⢦⣄⡈          ⠈⣙⣷●
    E ⣀⣤?⠛   ⠈⠙⠳⢦⣄⡀ B ⣀⣤?⠛⠉
    ○⠛⠉          ⠈⠙⠳●⠛⠉
    """
}

test "a riser that passes behind a line stops short of it" {
  expect text_of("uuess") == """
            B
            ●⣄⡀
            ⣿⠈⠙⠳?⣄⡀ C
            ⣿    ⠈⣙⣷●
            ⠉ ⣀⣤⠶⠛⠉
          ⣀⣤⠶⠛⠉
    D ⣀⣤?⠛⠉ ?
    ○⠛⠉     ⣿
            ⣿
            ○
            A
    """
}

test "no drawing of five steps shows a crossing as a joint" {
  set_time_limit(120s)
  start = [each(Direction.all), each(Direction.all)]
  for rest in 0..6 * 6 * 6 {
    ways = start + [rest / 36, rest / 6 % 6, rest % 6].map(at => Direction.all[at])
    var drawn = Model {}
    for way in ways { drawn.steer(way) }
    if not inked.has_crossings(drawn.drawing) { continue }
    shown = plan_of(draw(ways.map(way => "{way.key}").join(""))) catch :no_fitting(:for_branches) {
      continue
    }

    inked.check_lines(Picture.of(shown), drawn.drawing, zoom: 1)
  }
}

test "up is up the page, and a valve has its own symbol" {
  expect text_of("uv") == "B\n⋈\n⣿\n?\n⣿\n○\nA"
}

test "a deduced distance is in parentheses" {
  text = Picture.of(plan_of(measured("eve", [(0, 2, :east, 2000), (0, 1, :east, 450)]))).text()
  expect text.contains("⠙450⡀") and text.contains("(1550)")
}

test "a label that would cover another pipe is left out, until the picture is enlarged" {
  crowded = plan_of(measured("ueu", [(1, 2, :east, 123_456_789)]))
  expect Picture.of(crowded).is_crowded() and not Picture.of(crowded).text().contains("345")
  expect Picture.of(crowded, zoom: 2).text().contains("123456789")
}
