// The dialog for choosing the pipe and correcting its figures.
import extra/term_ui as ui
import extra/tui { Style }
import ./app { App }
import ./typing
import ./van { NamedFigure }
import ./wording

// This many leave room for two lines of warning below the dialog, on a screen of 24 rows.
const figure_rows = 10

pub fn show(edit state: App, selected: Size, typed: Str) {
  ui.dialog("figures", "Pipe and fittings", width: :fixed(62), () => {
    has_one_size = not state.plan.has_several_sizes()
    title = if has_one_size { "◂ {wording.title(state.plan)} ▸" } else { wording.title(state.plan) }
    ui.label(title, style: Style { bold: true }, align: :center)
    figure_list(state, selected, typed)
    ui.text(explanation, style: Style { dim: true })
    ui.label(
      "{if has_one_size { "←→ pipe · " } else { "" }}↑↓ figure · 0-9, Enter change it · Esc back"
    )

    if typed.is_empty() {
      if ui.is_pressed(:left) { state.cycle_pipe(-1) }
      if ui.is_pressed(:right) { state.cycle_pipe(1) }
      if ui.is_pressed(:enter) { state.mode = :drawing }
    } else if ui.is_pressed(:enter) {
      state.enter_figure(selected, typed, move_by: 0)
    }

    if ui.is_pressed(:up) { state.enter_figure(selected, typed, move_by: -1) }

    if ui.is_pressed(:down) { state.enter_figure(selected, typed, move_by: 1) }

    if ui.is_pressed(:escape) { state.mode = :drawing }
    if typing.edited(typed) is some(text) { state.mode = :editing_figures(selected, text) }
  })
}

const explanation = "An allowance runs from a fitting's center to the end of a pipe that's fully home. Each pipe starts with typical figures, so check them against your own fittings."

// The list scrolls just enough to show the selected figure.
fn figure_list(state: App, selected: Size, typed: Str) {
  figures = van.named_figures(state.plan)
  name_width = figures.map(shown => shown.name.size).max() else 0
  first = max(selected + 1 - figure_rows, 0)
  end = min(first + figure_rows, figures.size)
  hidden_count("↑", first)
  for row in first..end {
    figure_line(state, figures[row], name_width, if row == selected { typed } else { none })
  }

  hidden_count("↓", figures.size - end)
}

fn hidden_count(arrow: Str, count: Int) {
  ui.label(
    if count > 0 { "{arrow} {count} more" } else { "" },
    style: Style { dim: true },
    align: :center,
  )
}

// `typed` is none unless this is the selected line.
fn figure_line(state: App, shown: NamedFigure, name_width: Int, typed: Str?) {
  unit = state.plan.unit()
  value = if typed is some(text) and not text.is_empty() {
    "{text}▏"
  } else {
    unit.format(state.plan.job.figures.get(shown.figure))
  }

  ui.label(
    "{shown.name.pad_end(name_width + 2)}{value.pad_start(10)} {unit.symbol}",
    style: Style { reverse: typed is not none },
    align: :center,
  )
}
