// The questions before quitting, and before replacing a distance.
import ../driver { down, left, odd_job, pasted, right, typical_job }

const one_for_the_next_pipe = "e1000\rvu300\r"

test "any key but Enter goes back from q to just where she was, and does nothing else" {
  var job = odd_job("", size: (80, 12))
  place = each("", "mw", "p{down}{down}{right}", "?\x1b[6~")
  screen = job.press("e500\ru{place}")
  earlier = copy job.app
  others = ["\x1b", "\t", "\x7f", "\x1a", left, down, "\x1b[6~", pasted("12\r")]
  for key in "nsewudmxtjvc<>zyfpq?+.5 Q".chars.map(glyph => "{glyph}")
      + others.map(key => "{key}") {
    expect job.press("q").contains("This job isn't saved")
    expect job.press(key) == screen
    expect job.app == earlier and not job.has_quit()
  }

  _ = job.press("q\r")
  expect job.has_quit()
}

test "the sheet still scrolls after q has been taken back" {
  expect odd_job("e500\rpqn{down}", size: (80, 12)).screen()
    == odd_job("e500\rp{down}", size: (80, 12)).screen()
}

test "a distance that's meant for the next pipe replaces the last one only after Enter" {
  keys = one_for_the_next_pipe
  expect typical_job(keys).screen().contains("A to B is 1000 mm. Replace it with 300 mm?")
  expect typical_job(keys + each("", "\x1b", "\rz")).millimeters_to_cut() == [980]
  expect typical_job(keys + "\r").millimeters_to_cut() == [280]
  expect typical_job("e1200\rU300\rn").app.plan.job == typical_job("e1200\r").app.plan.job
}

test "the question names the distance that would be replaced" {
  keys = "w500\rcw700\rcw300\rtt710\r"
  expect typical_job(keys).screen().contains("C to B is 700 mm. Replace it with 710 mm?")
  expect typical_job(keys + "\r720\r")
    .screen()
    .contains("A to B is 500 mm. Replace it with 720 mm?")
  expect typical_job(keys + "\r720\r\x1b").millimeters_to_cut() == [499, 708, 299]
}

test "a distance that's unchanged or refused gets no question" {
  expect typical_job("e1000\r1000\r").app.mode == :drawing

  keys = "meve2000\rw450\r"
  expect typical_job(keys).refusal_of("2500\r").contains("leaves no length")
  expect typical_job(keys + "2500\r").app.mode == :drawing
  expect typical_job(keys + "2500\r\r").millimeters_to_cut() == [1530, 430]
}

test "the question comes after the one about direction" {
  keys = "e1000\rumdw500\rd"
  expect typical_job(keys).app.mode == :drawing
    and typical_job(keys).millimeters_to_cut() == [988, 488]
  expect typical_job(keys + "meu600\r").screen().contains("which way?")
  expect typical_job(keys + "meu600\ru")
    .screen()
    .contains("A to C is 500 mm. Replace it with 600 mm?")
  expect typical_job(keys + "meu600\ru\r").millimeters_to_cut() == [988, 588]
}

test "a distance that's turned round is asked about with both directions, unless it's 0" {
  expect typical_job("mued0\rut0\rd").app.mode == :drawing
  expect typical_job("mued0\rut50\rd").screen().contains("A to D is 0 mm. Replace it with 50 mm?")
  expect typical_job("mued50\rut50\rd")
    .screen()
    .contains("A to D is 50 mm up. Replace it with 50 mm down?")
  expect typical_job("mued50\rumuwd60\ru")
    .screen()
    .contains("D to A is 50 mm down. Replace it with 60 mm up?")
}

test "any key but Enter keeps the old distance, and does nothing else" {
  keys = "u500\re1000\r" + each("", "t")
  earlier = typical_job(keys).app
  others = ["\x1b", "\t", "\x7f", "\x08", "\x1a", "\n", left, down, "\x1b[E", pasted("12\r")]
  for key in "nsewudmxtjvc<>zyfpq?+.5 Y".chars.map(glyph => "{glyph}")
      + others.map(key => "{key}") {
    expect typical_job("{keys}300\r{key}").app == earlier
  }
}

test "Backspace at the question only goes back, and the next one erases pipe" {
  var job = typical_job("u800\re2000\rd450\r46\r\x7f")
  expect job.millimeters_to_cut() == [788, 1976, 438]
  _ = job.press("\x7f")
  expect job.millimeters_to_cut() == [788, 1988]
  _ = job.press("z")
  expect job.cuts()[2..] == [:ready(4500, 4380)]
}
