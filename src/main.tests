// These tests run the real main on a fake terminal. Time is simulated, so waiting takes no time.
import json
import sockets { FakeSignals }
import system { FakeDisk, FakeEnv, FakeLog, FakeStdin, FakeStdout }
import tasks
import unix { FakeStderr, FakeTerminal }
import extra/tui
import ./cuts { Cut }
import ./sample_files { example_file, example_in_first_format, example_in_second_format }
import ./samples { measured, plan_of }

with Env = FakeEnv.new(),
  Fs, Disk, FileInfo, FileControl = FakeDisk.new(),
  Log = FakeLog.new(),
  Signals = FakeSignals.new(),
  Stderr = FakeStderr {},
  Stdin = FakeStdin { input: [], stays_open: true },
  Stdout, Console = FakeStdout.new(),
  Terminal = FakeTerminal.new()

// Runs main, and calls `meanwhile` after the delay. Returns the exit code.
fn run_and_meanwhile<E>(delay: Duration, meanwhile: concurrent fn() fails E) -> u8 {
  (code, _) = tasks.all(
    () => main(),
    () => {
      _ = tasks.sleep(delay)
      meanwhile()
    },
  )

  code
}

// Prints job.json with --print, which has to give the sheet that was printed last. Returns it.
fn printed_again() -> List<u8> {
  first = copy Stdout.out
  Env.arguments = ["--print", "job.json"]
  expect main() == 0
  again = Stdout.out[first.size..]
  expect again.starts_with("PIPE SKETCH") and first.ends_with(again)
  again
}

fn saved_cuts() -> List<Cut> { job_file.open("job.json").1.pieces.map(piece => piece.cut) }
fn logged(words: Str) -> Bool { Log.lines.any(line => line.contains(words)) }

fn screen_now() -> Text {
  var pane = tui.Pane.new(80, 24, 0)
  _ = pane.push(Stdout.out)
  pane.frame(0).text()
}

test "q prints the sheet, and the terminal is put back" {
  // If the q were lost, the program would rightly keep running.
  run_as_written()
  Stdin.after(1s, "e")
  Stdin.after(2s, "q\r")
  expect main() == 0 and Terminal.mode is :normal
  expect Stdout.out.contains("CUT LIST")
}

test "with no file, only Enter after q prints and quits" {
  run_as_written()
  Stdin.after(1s, "e500\r" + each("", "qn", "qq", "qq\r", "q\x1a"))
  Stdin.after(2s, "q")
  Stdin.after(4s, "\r")
  code = run_and_meanwhile(3s, () => {
    expect screen_now().contains("This job isn't saved") and not Stdout.out.contains("CUT LIST")
  })

  expect code == 0
  expect Stdout.out.contains("  A-B    east      500  0 open  0 open  500\n\nFROM THE VAN")
}

test "with a file, or with nothing drawn, q quits at once" {
  run_as_written()
  (has_file, keys, printed) = each(
    (true, "e500\rq", "500 mm of"),
    (true, "e500\rpq", "500 mm of"),
    (false, "q", "Nothing has been drawn"),
    (false, "ezq", "Nothing has been drawn"),
  )
  if has_file { Env.arguments = ["job.json"] }
  Stdin.after(1s, keys)
  expect main() == 0 and Stdout.out.contains(printed)
}

test "Ctrl-C isn't a success, and prints no sheet" {
  run_as_written()
  Stdin.after(1s, "e500\r" + each("", "q", "pq") + "\x03")
  expect main() == 130 and not Stdout.out.contains("CUT LIST")
}

test "the terminal is put back after SIGTERM" {
  run_as_written()  // If the signal were lost, the program would rightly keep running.
  Signals.after(1s, :term)
  _ = main()
  expect Terminal.mode is :normal and Signals.exit_signal == :term
}

test "it says so if there's no terminal" {
  Terminal.attached = false
  expect main() == 1 and Log.lines.any(line => line.contains("can't use the terminal"))
}

test "a job is saved however the program ends, and carries on from there" {
  run_as_written()
  Env.arguments = ["job.json"]
  Stdin.after(1s, "u500\r\x03")
  expect main() == 130 and saved_cuts() == [:ready(5000, 5000)]

  Stdin.after(1s, "e300\rq")
  expect main() == 0 and saved_cuts() == [:ready(5000, 4880), :ready(3000, 2880)]
}

test "Ctrl-C at the question of replacing a distance keeps the old one, and quits" {
  run_as_written()
  Env.arguments = ["job.json"]
  Stdin.after(1s, "u500\r300\r\x03")
  expect main() == 130 and saved_cuts() == [:ready(5000, 5000)]
}

test "holding Backspace to clear a distance erases no pipe" {
  run_as_written()
  Env.arguments = ["job.json"]
  Stdin.after(1s, "u800\re2000\rd450\rq")
  expect main() == 0
  saved = io.read_text("job.json")

  held = "46" + "\x7f".repeat(6)
  Stdin.after(1s, held + "q")
  expect main() == 0 and io.read_text("job.json") == saved
  expect saved_cuts() == [:ready(8000, 7880), :ready(20_000, 19_760), :ready(4500, 4380)]

  Stdin.after(1s, held + "\x1b\x7fq")
  expect main() == 0 and saved_cuts() == [:ready(8000, 7880), :ready(20_000, 19_880)]
}

test "the last change is saved after SIGTERM" {
  run_as_written()
  Env.arguments = ["job.json"]
  Stdin.after(990ms, "u500\r")
  Signals.after(1s, :term)
  _ = main()
  expect saved_cuts() == [:ready(5000, 5000)]
}

test "a change is saved while the screen is still open" {
  run_as_written()
  Env.arguments = ["job.json"]
  Stdin.after(1s, "u500\r")
  Stdin.after(3s, "q")
  code = run_and_meanwhile(2s, () => { expect saved_cuts() == [:ready(5000, 5000)] })
  expect code == 0
}

test "what another program saves meanwhile isn't overwritten" {
  run_as_written()
  Env.arguments = ["job.json"]
  Stdin.after(2s, "u500\r")
  Stdin.after(3s, "q")
  code = run_and_meanwhile(1s, () => io.save("job.json", "theirs"))
  expect code == 1
  expect io.read_text("job.json") == "theirs" and logged("another program changed")
}

const another_job = example_file.replace("4500", "4600")

// Types into job.json, and quits a while after that's been saved and `meddle` has been called.
fn quit_after_meddling(keys: Str, quit_key: Str, meddle: concurrent fn() fails io.Error) -> u8 {
  run_as_written()
  Env.arguments = ["job.json"]
  Stdin.after(1s, keys)
  Stdin.after(3s, quit_key)
  run_and_meanwhile(2s, meddle)
}

test "a file that's deleted after her last change is written again when she quits" {
  (key, code) = each(("q", 0), ("\x03", 130))
  expect quit_after_meddling("e100\r", key, () => io.remove("job.json")) == code
  expect saved_cuts() == [:ready(1000, 1000)]
}

test "a deleted file is written again after SIGTERM too, and no sheet is printed" {
  Signals.after(3s, :term)
  _ = quit_after_meddling("e100\r", quit_key: "", () => io.remove("job.json"))
  expect Signals.exit_signal == :term and not Stdout.out.contains("CUT LIST")

  Env.arguments = ["--print", "job.json"]
  expect main() == 0 and Stdout.out.contains("  A-B    east      100  0 open  0 open  100\n")
}

test "a file that's replaced after her last change is left alone, and she's told" {
  key = each("q", "\x03")
  expect quit_after_meddling("e100\r", key, () => io.save("job.json", another_job)) == 1
  expect io.read_text("job.json") == another_job
  expect Stdout.out.contains("100 mm of") and logged("wasn't saved, because another program")
}

test "a job that she only looked at quits as usual, even if its file was replaced" {
  io.save("job.json", example_file)
  expect quit_after_meddling("wp", "q", () => io.save("job.json", another_job)) == 0
  expect io.read_text("job.json") == another_job and Log.lines.is_empty()
}

// What can happen to a job's file, and whether the job can still be in it afterward.
table Mishap              | can_be_saved: Bool {
  nothing                 | true
  deleted                 | true
  disk_filled             | true
  deleted_and_disk_filled | false
  replaced                | false
  emptied                 | false
  made_a_folder           | false
}

fn Mishap.happen(self) {
  if self is :deleted | :deleted_and_disk_filled | :made_a_folder { io.remove("job.json") }
  match self {
    :nothing | :deleted => {}
    :disk_filled | :deleted_and_disk_filled => Fs.free_bytes = 0
    :replaced => io.save("job.json", another_job)
    :emptied => io.save("job.json", "")
    :made_a_folder => io.make_folders("job.json")
  }
}

test "whatever happens to the file after any change, the job ends up in it or she's told" {
  io.save("job.json", each(example_file, example_in_second_format))
  keys = each("u100\r", "f14\r\r", "\x7f", "uz", "uzy")
  (mishap, (quit_key, usual_code)) = (each(Mishap.all), each(("q", 0), ("\x03", 130)))
  code = quit_after_meddling(keys, quit_key, () => {
    io.copy_file("job.json", "hers.json")
    mishap.happen()
  })

  if mishap.can_be_saved {
    expect code == usual_code and Log.lines.is_empty()
    expect job_file.open("job.json").1.job == job_file.open("hers.json").1.job
  } else {
    expect code == 1 and logged("the job wasn't saved") and Stdout.out.contains("CUT LIST")
  }

  if mishap == :replaced { expect io.read_text("job.json") == another_job }
  if mishap == :emptied { expect io.read_text("job.json") == "" }
}

test "a job that can't be saved is still printed" {
  run_as_written()
  Env.arguments = ["job.json"]
  Fs.free_bytes = 0
  Stdin.after(1s, "u500\r")
  Stdin.after(2s, "\x03")
  expect main() == 1 and logged("wasn't saved")
  expect Stdout.out.contains("Careful") and Stdout.out.contains("CUT LIST")
}

test "a save that's failing doesn't hide why a distance was refused" {
  run_as_written()
  Env.arguments = ["job.json"]
  Fs.free_bytes = 0
  Stdin.after(1s, "meve1000\rw300\rw650\r")
  Stdin.after(3s, "q")
  code = run_and_meanwhile(2s, () => {
    expect screen_now().contains("Careful") and screen_now().contains("doesn't add up")
  })

  expect code == 1
}

test "the warning is on every screen until the job has been saved" {
  run_as_written()
  Env.arguments = ["job.json"]
  Fs.free_bytes = 0
  Stdin.after(1s, "u500\r" + each("", "7", "f", "p"))
  Stdin.after(4s, "\x03")
  code = run_and_meanwhile(2s, () => {
    expect screen_now().contains("Careful: the job wasn't saved")
    Fs.free_bytes = 1_000_000
    _ = tasks.sleep(1s)
    expect not screen_now().contains("Careful") and saved_cuts() == [:ready(5000, 5000)]
  })

  expect code == 130
}

// Measures a pipe and quits. The screen has been drawn by the time that standard output fails.
fn measure_and_quit(can_print: Bool) -> u8 {
  run_as_written()
  Stdin.after(1s, "u500\r")
  Stdin.after(3s, if Env.arguments.is_empty() { "q\r" } else { "q" })
  run_and_meanwhile(2s, () => {
    if not can_print { Stdout.write_unbuffered.answer_next(:failed(:full)) }
  })
}

test "a sheet that can't be printed isn't lost" {
  expect measure_and_quit(can_print: false) == 1 and logged("can't print the sheet")
  expect Stderr.bytes.contains("500 mm of 22 mm copper pipe")
}

test "whatever fails at q, her measurements end up somewhere" {
  (has_file, has_space, can_print) = (each(true, false), each(true, false), each(true, false))
  if has_file { Env.arguments = ["job.json"] }
  if not has_space { Fs.free_bytes = 0 }
  expect (measure_and_quit(can_print) == 0) == (can_print and (has_space or not has_file))

  is_saved = saved_cuts() == [:ready(5000, 5000)]
  is_printed = Stdout.out.contains("500 mm of")
  expect is_saved == (has_file and has_space) and is_printed == can_print
  expect Stderr.bytes.contains("500 mm of") == (not is_saved and not is_printed)
}

test "--print needs a job, and no terminal" {
  Terminal.attached = false
  Env.arguments = ["--print"]
  expect main() == 2
  Env.arguments = ["--print", "job.json"]
  expect main() == 1 and logged("no such file")

  io.save("job.json", json.encode(plan_of(measured("u", [(0, 1, :up, 500)])).job))
  expect main() == 0 and Stdout.out.contains("500 mm of 22 mm copper pipe")
}

test "--print gives the same sheet, and the saved job isn't stretched" {
  run_as_written()
  Env.arguments = ["job.json"]
  Stdin.after(1s, "e500\ru400\rs300\re200\rp\x1bq")
  expect main() == 0 and job_file.open("job.json").1.job.sketch.steps.size == 4
  _ = printed_again()
}

test "a damaged job is refused, and left as it is" {
  good = json.encode(plan_of(measured("eve", [(0, 1, :east, 500)])).job)
  (from, to) = each(
    ("sketch", "skunk"),
    (`"point_count":3`, `"point_count":0`),
    (`"point_count":3`, `"point_count":99999999999999`),
    (`"valves":[1]`, `"valves":[3]`),
    (`"couplings":[]`, `"couplings":[3]`),
    (`"couplings":[]`, `"couplings":[1]`),
    (`"low":1,"high":2`, `"low":1,"high":1`),
    (`"low":1,"high":2`, `"low":1,"high":7`),
    (`"length":5000`, `"length":0`),
  )
  damaged = good.replace(from, to)
  io.save("job.json", damaged)
  Env.arguments = ["job.json"]
  expect main() == 1 and logged("that file") and io.read_text("job.json") == damaged
}

test "a file whose job can't be built gets no sheet" {
  good = json.encode(plan_of(measured("enwu", [(0, 1, :east, 500), (0, 2, :east, 500)])).job)
  (from, to, reason) = each(
    (
      `"high":2,"axis":"east_west","length":5000`,
      `"high":2,"axis":"east_west","length":5001`,
      "doesn't add up",
    ),
    (`"valves":[]`, `"valves":[1]`, "needs straight pipe"),
    (`"vertical","size":"medium"`, `"vertical","size":"large"`, "Sizes 28 and 22"),
    // This would join the last point to the first, though it's drawn somewhere else.
    (
      `"steps":[`,
      `"steps":[{"low":0,"high":4,"axis":"vertical","size":"medium"},`,
      "one connected run",
    ),
  )
  io.save("job.json", good.replace(from, to))
  Env.arguments = ["--print", "job.json"]
  expect main() == 1 and logged(reason) and Stdout.out.is_empty()
}

test "README.md's example is saved with all its parts, and prints from them" {
  run_as_written()
  Env.arguments = ["job.json"]
  Stdin.after(1s, "u800\rmeve2000\rw450\rq")
  expect main() == 0 and io.read_text("job.json") == example_file
  expect saved_cuts() == [:ready(8000, 7880), :ready(15_500, 15_180), :ready(4500, 4300)]
}

test "an older file holds the same job, and isn't rewritten for nothing" {
  run_as_written()
  older = each(example_in_first_format, example_in_second_format)
  io.save("new.json", example_file)
  io.save("job.json", older)
  expect job_file.open("job.json").1.job == job_file.open("new.json").1.job

  Env.arguments = ["job.json"]
  Stdin.after(1s, "wq")
  expect main() == 0 and io.read_text("job.json") == older
  Stdin.after(1s, "u100\rq")
  expect main() == 0 and saved_cuts()[2..] == [:ready(4500, 4180), :ready(1000, 880)]
}

test "README.md's example prints just as it did before there were sizes, from any of its files" {
  io.save("job.json", each(example_in_first_format, example_in_second_format, example_file))
  Env.arguments = ["--print", "job.json"]
  expect main() == 0
  expect Stdout.out == """
    PIPE SKETCH: 22 mm copper. Lengths in millimeters. Not to scale.

     B
     ●⣄⡀
     ⣿⠈(1550)
    800   ⠈⠙⠳⋈⣄⡀
     ⣿       C⠈⠙450⡀ D
     ○            ⠈⠙⠳○
     A

    North is up and to the right, and east is down and to the right.
    ● elbow or tee   ⋈ valve   ○ open end   + measured to here   ( ) deduced

    ALSO MEASURED
      B to D: 2000 east

    CUT LIST
      Piece  Runs  Centers  Less      Less       CUT
      A-B    up        800  0 open    12 elbow   788
      B-C    east     1550  12 elbow  20 valve  1518
      C-D    east      450  20 valve  0 open     430

    FROM THE VAN
      1 elbow
      1 valve
      2736 mm of 22 mm copper pipe, plus waste

    ALLOWANCES USED (check them against your fittings)
      elbow 12, tee run 12, tee branch 12, valve 20, socket depth 15

    """
}

test "a file without its valves or its measurements is refused, and left as it is" {
  run_as_written()
  (before, rest) = example_in_first_format.cut_text(each(`,"valves":[`, `,"measurements":[`))
  after = rest?.cut(']').1 else panic("the file has that list")
  damaged = "{before}{after}"
  io.save("job.json", damaged)
  Env.arguments = if each(true, false) { ["--print", "job.json"] } else { ["job.json"] }
  Stdin.after(1s, "eq")
  expect main() == 1 and logged("doesn't hold a job") and Stdout.out.is_empty()
  expect io.read_text("job.json") == damaged
}

test "a file whose lists are empty opens" {
  run_as_written()
  Env.arguments = ["job.json"]
  Stdin.after(1s, "uq")
  expect main() == 0
    and io.read_text("job.json").contains(`"valves":[],"couplings":[],"measurements":[]`)
  Env.arguments = ["--print", "job.json"]
  expect main() == 0 and saved_cuts() == [:unmeasured]
}

test "sizes, couplings and figures are saved, and a file without its sizes is refused" {
  run_as_written()
  Env.arguments = ["job.json"]
  Stdin.after(1s, "e600\re400\rwd300\r<s200\rf\x1b[A\x1b[A14\r{"\x1b[A".repeat(6)}10\r\rcq")
  expect main() == 0
  expect saved_cuts()
    == [:ready(6000, 5910), :ready(4000, 3910), :ready(3000, 2760), :ready(2000, 1890)]

  expect printed_again().starts_with("PIPE SKETCH: 22 and 15 mm copper.")

  whole = io.read_text("job.json")
  damaged = whole.replace(`,"size":"small"`, "").replace(`,"size":"medium"`, "")
  io.save("job.json", damaged)
  expect main() == 1 and logged("doesn't hold a job") and io.read_text("job.json") == damaged
}

test "the stock length is saved, and a file without it is refused" {
  run_as_written()
  Env.arguments = ["job.json"]
  Stdin.after(1s, "f\x1b[A3000\r\ru900\re7400\rd500\rq")
  expect main() == 0

  again = printed_again()
  expect again.contains("2 × 3000 + 1372") and again.ends_with("stock length 3000\n")

  damaged = io.read_text("job.json").replace(`,"length":30000`, "")
  io.save("job.json", damaged)
  expect main() == 1 and logged("doesn't hold a job") and io.read_text("job.json") == damaged
}
