// pipesketch [--print] [FILE]
//
// Draws a pipe run on slanted grid paper, and works out the length to cut for each piece.
import cli
import io
import screen_io { ScreenIo }
import terminal
import extra/term_ui as ui
import ./app { App }
import ./job_file { JobFile }
import ./notice
import ./plan { Plan }
import ./questions
import ./sheet
import ./sketch { Sketch }
import ./view

// Only the join command makes two pipes one.
claim never uses Sketch.join except [App.join]

// Pipe is only resized by < and >, and by choosing another pipe.
claim never uses Sketch.resize except [App.resize, App.cycle_pipe]

// A distance is only recorded by the command that keeps all the earlier ones, or as the answer to
// the question of whether to replace one.
claim never uses Sketch.measure except [App.measure, questions.before_replacing]

// Files are only written by the save that checks what's there first.
claim never uses files except [files.read, JobFile.save]

// Sketches a pipe run, and prints the length to cut for each piece when you quit. With a FILE, the
// job is read from it and saved as it changes.
data Options {
  file: cli.File?,
  print: Bool,  // print the sheet for FILE, without opening the screen
} where file is not none or not print, "--print needs a FILE"

Options is cli.Cli { file as "FILE" }

// How long the program has to finish after a signal such as SIGTERM.
const time_to_stop = 5s
const save_delay = 200ms

// With Alt off, a quick Esc and a letter are two keys.
const screen_options = ui.Options { uses_mouse: false, uses_alt: false }

type State { app: App, file: JobFile?, save_failure: Text? = none }

// Drawing goes on after a failure, which stays at the foot of the screen until a save succeeds.
fn autosave(edit state: State) {
  edit file = state.file else return
  if not file.holds(state.app.plan.job) and ui.every("save", save_delay) {
    state.save_failure = none
    file.save(state.app.plan.job) catch e { state.save_failure = "{e.message}" }
  }

  if state.save_failure is some(reason) { notice.warning("Careful: {reason}") }
}

// Takes over the terminal, runs the view until it ends, and then puts the terminal back.
fn run_on_screen(edit state: State) -> ui.Ending {
  // The screen goes to the terminal even if the sheet is going to a printer or a file.
  (ending, received) = terminal.take_over_output(() => {
    terminal.full_screen(time_to_stop, screen => with ScreenIo = screen.io() {
      ui.run(
        edit state,
        screen_options,
        (edit draft, edit provider) => with ui.View = edit provider {
          view.show(edit draft.app)
          autosave(edit draft)
        },
      )
    })
  })

  // If a signal stopped the program, it exits by that signal once main has returned.
  if received is some(signal) { Signals.exit_with_signal(signal) }
  ending
}

// Unless the job is saved, the sheet is the only record of the measurements, and mustn't be lost.
fn print_sheet(drawn: Plan, is_saved: Bool) -> u8 {
  page = sheet.text(drawn)
  io.write_stdout(page) catch e {
    if not is_saved { io.print_error(page) }
    return io.report(1, "pipesketch: can't print the sheet: {e}")
  }

  0
}

fn sketch_and_print(take state: State) -> u8 {
  ending = run_on_screen(edit state) catch e {
    return io.report(1, "pipesketch: can't use the terminal: {e}")
  }

  if state.app.has_changed_job() and edit state.file is some(file) {
    file.check_and_save(state.app.plan.job) catch e {
      _ = print_sheet(state.app.plan, is_saved: false)
      return io.report(1, "pipesketch: {e.message}")
    }
  }

  match ending {
    :quit => print_sheet(state.app.plan, is_saved: state.file is not none)
    :interrupted => 130  // as a shell reports Ctrl-C
  }
}

fn main() -> u8 {
  options = cli.read<Options>("pipesketch") catch e { return cli.report(e) }
  name = options.file else return sketch_and_print(State { app: App.new(Plan.blank()), file: none })
  (file, found) = job_file.open(name.path()) catch e {
    return io.report(1, "pipesketch: {e.message}")
  }

  if not options.print {
    return sketch_and_print(State { app: App.new(found, has_file: true), file })
  }

  if not file.exists() { return io.report(1, "pipesketch: {name}: no such file") }
  print_sheet(found, is_saved: true)
}
