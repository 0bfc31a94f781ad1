import ./samples { draw, measured, plan_of }

test "a finished sheet has the sketch, the cuts and the fittings" {
  sketch = measured("dwvw", [(0, 1, :down, 800), (1, 3, :west, 2000), (1, 2, :west, 450)])
  expect text(plan_of(sketch)) == """
    PIPE SKETCH: 22 mm copper. Lengths in millimeters. Not to scale.

    D               A
    ○⣄⡀             ○
     ⠈(1550)        ⣿
         ⠈⠙⠳⋈⣄⡀    800
            C⠈⠙450⡀ ⣿
                 ⠈⠙⠳●
                    B

    North is up and to the right, and east is down and to the right.
    ● elbow or tee   ⋈ valve   ○ open end   + measured to here   ( ) deduced

    ALSO MEASURED
      D to B: 2000 east

    CUT LIST
      Piece  Runs  Centers  Less      Less       CUT
      A-B    down      800  0 open    11 elbow   789
      B-C    west      450  11 elbow  23 valve   416
      C-D    west     1550  23 valve  0 open    1527

    FROM THE VAN
      1 elbow
      1 valve
      2732 mm of 22 mm copper pipe, plus waste

    ALLOWANCES USED (check them against your fittings)
      elbow 11, tee run 13, tee branch 17, valve 23, socket depth 15

    """
}

test "what's missing or too short comes first, and gets no length to cut" {
  sheet = text(plan_of(measured("ued", [(1, 2, :east, 30)])))
  expect sheet.contains("""
    NOT READY
      Measure A-B.
      Measure C-D.
      B-C is too short for its fittings, which need 52 mm between centers.
    """)
  expect sheet.contains("  A-B    up          ?  0 open    11 elbow          ?\n")
  expect sheet.contains("  B-C    east       30  11 elbow  11 elbow  too short\n")
  expect sheet.contains("plus the pieces that aren't ready")
}

test "the sketch is enlarged until its numbers fit" {
  expect drawing(plan_of(measured("ueu", [(1, 2, :east, 123_456_789)]))).contains("123456789")
}

test "the sheet explains crossings, and admits to labels that are left out" {
  expect text(plan_of(draw("eenwss"))).contains("isn't joined")
  expect drawing(plan_of(draw("enwse"))).contains("Some labels didn't fit")
}

test "the sheet says what the sketch hides" {
  expect drawing(plan_of(draw("eveus"))).contains("The valve B is hidden behind E.")
  expect drawing(plan_of(draw("eeeuusseee"))).contains("D-E is drawn along the same line as A-B")
}
