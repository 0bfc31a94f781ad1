// Couplings, reducers, and jobs with several sizes of pipe.
import ../driver { left, odd_job, reduced_branch, typical_job }

test "a coupling divides a pipe, and is fetched from the van" {
  keys = "e500\rce700\rve300\r"
  job = typical_job(keys)
  expect job.millimeters_to_cut() == [499, 679, 280]
  expect job.sheet().contains("  1 valve\n  1 coupling\n  1458 mm of 22 mm copper pipe,")
  expect job.sheet().contains("  B-C    east      700  1 coupling  20 valve    679\n")
  expect job.counts_in_sketch(["■", "⋈", "B"]) == [1, 1, 1]
  expect typical_job(keys + each("wwc", "wwczy")).millimeters_to_cut() == [1180, 280]
}

test "a coupling shares its point with no valve and no turn" {
  expect odd_job(each("ecv", "evc", "cenwwsevj")).screen().contains("can't share a point.")
  expect odd_job(each("ecu", "eudc")).screen().contains("A coupling needs straight pipe")
  expect odd_job("cenwwsecj").fittings() == ["4 elbows", "1 coupling"]
}

test "a smaller branch gets a reducing tee, and its own fittings and pipe" {
  expect typical_job(reduced_branch).sizes() == ["22", "22", "15", "15"]
  expect typical_job(reduced_branch).millimeters_to_cut() == [591, 391, 279, 191]
  expect typical_job(reduced_branch).sheet().contains("""
    FROM THE VAN
      1 elbow, 15
      1 tee, 22 with 15 branch
      982 mm of 22 mm copper pipe, plus waste
      470 mm of 15 mm copper pipe, plus waste

    """)
  expect typical_job(reduced_branch).sheet() == typical_job("e600\re400\rwd300\rs200\r<").sheet()
  expect typical_job(reduced_branch + ">")
    .screen()
    .contains("The section with D-E is now 22 mm copper.")
}

test "there's no size beyond the three, and none without a pipe" {
  expect typical_job(reduced_branch).refusal_of("<") == "There's no smaller size than 15 mm copper."
  expect typical_job("e>").refusal_of(">") == "There's no larger size than 28 mm copper."
  expect typical_job(each("", "c")).refusal_of(each("<", ">")) == "Draw a pipe first."
}

test "a main and its branch are resized apart, and that can be undone" {
  expect typical_job(reduced_branch + "nue>").sizes() == ["28", "28", "15", "15"]
  expect typical_job(reduced_branch + each("nue>", "nue>zy")).millimeters_to_cut()
    == [591, 391, 276, 191]
  expect typical_job(reduced_branch + "nue>z").sheet() == typical_job(reduced_branch).sheet()

  expect typical_job(reduced_branch + ">").sheet()
    == typical_job(reduced_branch.replace("<", "")).sheet()
  expect typical_job(reduced_branch + ">").millimeters_to_cut() == [588, 388, 276, 188]
  expect typical_job(reduced_branch + ">>").sheet().contains("  1 tee, 22 with 28 branch\n")
  expect typical_job(reduced_branch + ">>").millimeters_to_cut() == [585, 385, 273, 185]
}

test "a coupling between two sizes is a reducer, which has to stay" {
  keys = "e500\rce700\rve300\r<"
  expect typical_job(keys).millimeters_to_cut() == [495, 680, 285]
  expect typical_job(keys).sheet().contains("""
    FROM THE VAN
      1 valve, 15
      1 reducer, 22 to 15
      495 mm of 22 mm copper pipe, plus waste
      965 mm of 15 mm copper pipe, plus waste

    """)
  expect typical_job(keys + "ww").refusal_of("c").contains("22 and 15")
  expect typical_job(keys + "ww").refusal_of(each("v", "u")).contains("can't share a point")
}

test "resizing keeps the mark, and a distance is deduced through a reducer" {
  expect typical_job("mece<1200\r")
    .sheet()
    .contains("NOT READY\n  Measure A-B.\n  Measure B-C.\n\n")
  job = typical_job("mece<1200\rw500\r")
  expect job.app.plan.dimensions[0].reading == :deduced(7000)
  expect job.millimeters_to_cut() == [695, 495] and job.sizes() == ["22", "15"]
}

test "a piece is too short by its own size's sockets" {
  expect typical_job("e500\rce36\r<u100\r").millimeters_to_cut() == [495, 22, 91]
  expect not typical_job("e500\rce36\r<u100\r").sheet().contains("NOT READY")
  (keys, least) = each(("e500\rce35.9\r<u100\r", 36), ("e500\rce36\ru100\r", 43))
  expect typical_job(keys)
    .sheet()
    .contains("B-C is too short for its fittings, which need {least} mm")
}

test "erasing or joining can't leave an elbow between two sizes" {
  expect typical_job(reduced_branch + "nue").refusal_of("\x7f").contains("22 and 15")

  keys = "e1000\rn300\rcn200\r<w1000\rss500\r"
  expect typical_job(keys).refusal_of("j").contains("22 and 15")
  expect typical_job(keys + "j").sheet().contains("A-B and E-F would meet, but aren't joined.")
  expect typical_job(keys.replace("<", "") + "j").millimeters_to_cut() == [976, 287, 187, 976, 476]
}

test "a loop's section goes round to both sides of its coupling" {
  expect typical_job("ecenwwsj<").sizes() == List.filled(5, "15")
  expect typical_job("ecenwwsj<").fittings() == ["4 elbows", "1 coupling"]
}

test "a reducer that loses a side is a coupling, and blank paper keeps the last size" {
  expect typical_job("ece<\x7f").fittings() == ["1 coupling"]
    and typical_job("ece<\x7fe").sizes() == ["22", "22"]
  expect typical_job("e<\x7fu").sizes() == ["15"] and typical_job("ece<\x7f\x7fu").sizes() == ["22"]
}

test "a job in inches has sizes too" {
  printed = typical_job("f{left.repeat(2)}\re24\re12\rwu10\r<<").sheet()
  expect printed.contains("""
      A-B    1     east       24  0 open     5/8 tee  23 3/8
      B-C    1     east       12  5/8 tee    0 open   11 3/8
      B-D    1/2   up         10  13/16 tee  0 open   9 3/16

    FROM THE VAN
      1 tee, 1 with 1/2 branch
      34 3/4 in of 1 in threaded steel pipe, plus waste
      9 3/16 in of 1/2 in threaded steel pipe, plus waste

    """)
}
