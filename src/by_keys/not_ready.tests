// Pieces that are too short, and pieces that would meet without being joined.
import ../driver { odd_job, typical_job }

const first_meets_last = "\nNOT READY\n  A-B and D-E would meet, but aren't joined.\n\n"

test "a piece that's too short is explained" {
  expect odd_job("u500\re30\rd500\r").screen().contains("B-C is too short")
}

test "the pipe to fetch leaves out a piece that's too short, and says so" {
  expect odd_job("u800\re30\rd500\r")
    .sheet()
    .contains("  1278 mm of 22 mm copper pipe, plus the pieces that aren't ready\n")
}

test "a run that goes through itself isn't ready, however long its pipes were drawn" {
  job = typical_job(each("ee1000\rn300\rw500\rss600\r", "e1000\rn300\rw500\rs600\r"))
  expect job.sheet().contains(first_meets_last)
  expect job.millimeters_to_cut() == [988, 276, 476, 588]
  expect job.sheet().contains("  3 elbows\n  2328 mm of 22 mm copper pipe, plus waste\n")
  expect job.screen().contains("A-B and D-E would meet, but aren't joined.")
  expect not job.screen().contains("Every distance is known")
}

test "an end that touches a pipe meets it, and one that stops short doesn't" {
  keys = "ee1000\rn300\rw500\rss"
  expect typical_job(keys + "300\r").sheet().contains(first_meets_last)
  expect not typical_job(keys + each("200\r", "299.9\r")).sheet().contains("NOT READY")
  expect typical_job(keys).sheet().contains("\nNOT READY\n  Measure D-E.\n\n")
}

test "a loop isn't ready until it's joined" {
  keys = "e1000\rn300\rw1000\rs300\r"
  expect typical_job(keys + each("", "jz")).sheet().contains(first_meets_last)
  expect not typical_job(keys + "j").sheet().contains("NOT READY")
  expect typical_job(keys + "j").sheet().contains("  4 elbows\n")
  expect typical_job(keys + "j").millimeters_to_cut() == [976, 276, 976, 276]
}

test "a pipe that passes above another doesn't meet it" {
  expect not typical_job("ee1000\ru100\rn300\rw500\rss600\r").sheet().contains("NOT READY")
}

test "pieces that meet aren't mentioned while any distance is missing" {
  job = typical_job("ee1000\rn300\rw500\rss600\ru")
  expect not job.sheet().contains("meet") and not job.screen().contains("would meet")
}

test "each pair that meets has a line, in the order of the cut list" {
  expect typical_job("e1000\rn300\rw500\rs300\re200\rn400\r").sheet().contains("""
    NOT READY
      A-B and D-E would meet, but aren't joined.
      A-B and E-F would meet, but aren't joined.
      A-B and F-G would meet, but aren't joined.
      C-D and F-G would meet, but aren't joined.

    """)
}
