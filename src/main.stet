// pipesketch
//
// Draws a pipe run on slanted grid paper, and works out the length to cut for each piece.
import cli
import io
import screen_io { ScreenIo }
import terminal
import extra/term_ui as ui
import ./app { App }
import ./plan { Job, Plan }
import ./sheet
import ./view

// Sketches a pipe run, and works out the length to cut for each piece.
data Options is cli.Cli {}

// How long the program has to finish after a signal such as SIGTERM.
const time_to_stop = 5s

// With Alt off, a quick Esc and a letter are two keys.
const screen_options = ui.Options { uses_mouse: false, uses_alt: false }

// Takes over the terminal, runs the view until it ends, and then puts the terminal back.
fn run_on_screen(edit app: App) -> ui.Ending {
  // The screen goes to the terminal even if the sheet is going to a printer or a file.
  (ending, received) = terminal.take_over_output(
    () => terminal.full_screen(time_to_stop, screen => with ScreenIo = screen.io() {
      ui.run(edit app, screen_options, (edit draft, edit provider) => with ui.View = edit provider {
        view.show(edit draft)
      })
    })
  )

  // If a signal stopped the program, it exits by that signal once main has returned.
  if received is some(signal) { Signals.exit_with_signal(signal) }
  ending
}

fn main() -> u8 {
  _ = cli.read<Options>("pipesketch") catch e { return cli.report(e) }
  var app = App.new(Plan.of(Job.new()) catch _ { panic("an empty job is valid") })
  ending = run_on_screen(edit app) catch e {
    return io.report(1, "pipesketch: can't use the terminal: {e}")
  }

  if ending == :interrupted { return 130 }  // as a shell reports Ctrl-C
  io.write_stdout(sheet.text(app.plan)) catch e {
    return io.report(1, "pipesketch: can't print the sheet: {e}")
  }

  0
}
