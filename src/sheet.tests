import ./compass { Direction }
import ./job { Job }
import ./samples { draw, measured, plan_of, sized, unlike_figures }

test "a finished sheet has the sketch, the cuts and the fittings" {
  sketch = measured("dwvw", [(0, 1, :down, 800), (1, 3, :west, 2000), (1, 2, :west, 450)])
  expect text(plan_of(sketch)) == """
    PIPE SKETCH: 22 mm copper. Lengths in millimeters. Not to scale.

    D               A
    ○⣄⡀             ○
     ⠈(1550)        ⣿
         ⠈⠙⠳⋈⣄⡀    800
            C⠈⠙450⡀ ⣿
                 ⠈⠙⠳●
                    B

    North is up and to the right, and east is down and to the right.
    ● elbow or tee   ⋈ valve   ○ open end   + measured to here   ( ) deduced

    ALSO MEASURED
      D to B: 2000 east

    CUT LIST
      Piece  Runs  Centers  Less      Less       CUT
      A-B    down      800  0 open    11 elbow   789
      B-C    west      450  11 elbow  23 valve   416
      C-D    west     1550  23 valve  0 open    1527

    FROM THE VAN
      1 elbow
      1 valve
      2732 mm of 22 mm copper pipe, plus waste

    ALLOWANCES USED (check them against your fittings)
      elbow 11, tee run 13, tee branch 17, valve 23, socket depth 15

    """
}

test "what's missing or too short comes first, and gets no length to cut" {
  sheet = text(plan_of(measured("ued", [(1, 2, :east, 30)])))
  expect sheet.contains("""
    NOT READY
      Measure A-B.
      Measure C-D.
      B-C is too short for its fittings, which need 52 mm between centers.
    """)
  expect sheet.contains("  A-B    up          ?  0 open    11 elbow          ?\n")
  expect sheet.contains("  B-C    east       30  11 elbow  11 elbow  too short\n")
  expect sheet.contains("plus the pieces that aren't ready")
}

test "the sketch is enlarged until its numbers fit" {
  expect drawing(plan_of(measured("ueu", [(1, 2, :east, 123_456_789)]))).contains("123456789")
}

test "the sheet explains crossings, and admits to labels that are left out" {
  expect text(plan_of(draw("eenwss"))).contains("isn't joined")
  expect drawing(plan_of(draw("enwse"))).contains("Some labels didn't fit")
}

test "the sheet says what the sketch hides" {
  expect drawing(plan_of(draw("eveus"))).contains("The valve B is hidden behind E.")
  expect drawing(plan_of(draw("eeeuusseee"))).contains("D-E is drawn along the same line as A-B")
}

test "with several sizes, the sheet names the size of every piece, fitting and figure" {
  tape: [(Size, Size, Direction, u32); 2] = [(0, 1, :up, 800), (2, 3, :east, 500)]
  sketch = sized(measured("ueceewnvncn", tape), "llmmsss")
  sheet = text(Plan.of(Job { sketch, figures: unlike_figures(:metric_steel) }))
  expect sheet.starts_with("PIPE SKETCH: DN25, DN20 and DN15 threaded steel. Lengths in")
  expect sheet.ends_with("""
    CUT LIST
      Piece  Size  Runs   Centers  Less          Less            CUT
      A-B    DN25  up         800  0 open        11.9 elbow    788.1
      B-C    DN25  east         ?  11.9 elbow    5.1 reducer       ?
      C-D    DN20  east       500  5.1 reducer   12.7 tee      482.2
      D-E    DN20  east         ?  12.7 tee      0 open            ?
      D-F    DN15  north        ?  16.7 tee      22.6 valve        ?
      F-G    DN15  north        ?  22.6 valve    1.1 coupling      ?
      G-H    DN15  north        ?  1.1 coupling  0 open            ?

    FROM THE VAN
      1 elbow, DN25
      1 tee, DN20 with DN15 branch
      1 valve, DN15
      1 coupling, DN15
      1 reducer, DN25 to DN20
      788.1 mm of DN25 threaded steel pipe, plus the pieces that aren't ready
      482.2 mm of DN20 threaded steel pipe, plus the pieces that aren't ready
      0 mm of DN15 threaded steel pipe, plus the pieces that aren't ready

    ALLOWANCES USED (check them against your fittings)
      DN25: elbow 11.9, tee run 14.1, tee branch 18.1, valve 24.2, socket depth 15.9
      DN20: elbow 11.1, tee run 13.2, tee branch 17.3, valve 23.4, socket depth 15.1
      DN15: elbow 10.3, tee run 12.1, tee branch 16.1, valve 22.6, socket depth 14.3
      DN20 with DN15 branch: tee run 12.7, tee branch 16.7
      DN15: coupling 1.1
      DN25 to DN20: reducer 5.1

    """)
}
