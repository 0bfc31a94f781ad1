import ./samples { draw, plan_of }

fn text_of(keys: Str) -> Text { Picture.of(plan_of(draw(keys))).text() }

test "a line that passes behind another is broken, and has no fitting there" {
  expect text_of("eenwss") == """
    ○⣄        ⢀⣤●⣄
     ⠈⠛⢦⣄   ⢠⠞⠋  ⠈⠛⢦⣄
        ⠈⠛⢦⣄        ⢈⣿●
     ⢀⣤⠞   ⠈⠛⢦⣄  ⢀⣤⠞⠋
    ○⠋        ⠈⠛●⠋
    """
}

test "up is up the page, and a valve has its own symbol" { expect text_of("uv") == "⋈\n⣿\n⣿\n⣿\n○" }
