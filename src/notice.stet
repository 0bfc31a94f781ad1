// Shows the answer to her last key, and other warnings.
import extra/term_ui as ui
import extra/tui { Style }
import ./app { App }

pub fn show(state: App) {
  match state.notice {
    none => ui.label("")
    some(:news(text)) => ui.text(text, style: Style { color: :yellow })
    some(:refusal(text)) => warning(text)
  }
}

pub fn warning(text: Str) { ui.text(text, style: Style { color: :red, bold: true }) }
