// Typing a distance or a figure, and Backspace.
import extra/tui { Event, Key, Mods }
import ../driver { ctrl_h, down, left, odd_job, pasted, right, typical_job, up }
import ../samples { draw }

const entry_parts = ["1", "20", "0", ".", ",", "-", "/", " ", "'", "\"", "~", "(", "½", "−"]

// Returns some text that she might enter, and the keys that type or paste each part of it.
fn entry(choices: [(u8, Bool)]) -> (Text, Text) {
  var text = "", keys = ""
  for (choice, is_pasted) in choices {
    part = entry_parts[choice % entry_parts.size]
    text.add(part)
    keys.add(if is_pasted { pasted(part) } else { part })
  }

  (text, keys)
}

// Returns each key with each of its modifiers, and one that the terminal's parser doesn't know.
fn every_key() -> List<Event> {
  var keys: List<Key> = [:enter, :tab, :backspace, :escape, :up, :down, :left, :right]
  keys.extend([:home, :end, :page_up, :page_down, :insert, :delete, :function(1), :char('é')])
  for byte in u8(' ')..='~' { keys.push(:char(Char(byte))) }
  var events: List<Event> = [:unknown(copy "\x1b[E".bytes)]
  for mods in Mods.all { events.append(keys.map(key => Event.key(key, mods))) }
  events
}

fn is_a_backspace(event: Event) -> Bool { event is :key(:backspace, _) | :key(:char('h'), :ctrl) }

test "a distance that can't be read stays on the screen, to be corrected" {
  expect odd_job("e1,5\r").app.mode == :typing("1,5") and odd_job("e1,5\r").cuts() == [:unmeasured]
  expect odd_job("e1,5\r").screen().contains("such as 1200 or 87.5")
  expect odd_job("e12\x1be").sketch() == draw("ee")
}

test "no part of a distance is dropped" {
  expect odd_job(each("e.5\r", "e-120\r")).cuts() == [:unmeasured]
  expect odd_job("e1{pasted("20")}0\r").cuts() == [:ready(12_000, 12_000)]
}

test "a distance is read from all that was entered, or not at all" (choices: List<(u8, Bool)>) {
  (text, keys) = entry(choices.first_items(3))
  var job = odd_job(each("e", "f{left}{left}\re"))
  screen = job.press("{keys}8\r")
  taken = job.sketch().measurements.first()
  length = job.app.plan.unit().parse("{text}8")
  if length == 0 {
    expect taken is none and screen.contains("leaves no length")
  } else {
    expect taken?.length == length
  }
}

test "a fraction that comes to nothing is refused for a pipe" {
  expect odd_job("f{left}{left}\re0/8\r").screen().contains("leaves no length")
}

test "an arrow between two distances shows as ?, and they aren't read as one" {
  keys = "{right}800{up}450\r"
  job = typical_job(keys)
  expect job.screen().contains("center to center: 800?450▏")
  expect job.screen().contains("Type a distance such as")
  expect job.millimeters_to_cut() == [none]
  expect typical_job(keys + "\x7f".repeat(4) + "\r").millimeters_to_cut() == [800]
}

test "a figure with a Tab in it is refused" {
  expect typical_job("f1\t4\r").words().contains("elbow 1?4▏ mm")
  expect typical_job("f1\t4\r\x1bf").words().contains("elbow 12 mm")
  expect typical_job("u500\ref14" + each(up, down)).millimeters_to_cut() == [486, none]
}

test "every key ends an entry or shows in it, apart from those that quit, suspend and redraw" {
  is_figure = each(false, true)
  typing_12 = typical_job(if is_figure { "ef12" } else { "e12" }, size: (20, 8))
  for event in every_key() {
    expected: Text = match event {
      :key(:enter | :escape, :plain) => ""
      :key(:up | :down, :plain) if is_figure => ""
      :key(:char('c' | 'z' | 'l'), :ctrl) => "12"
      :key(:char(glyph), :plain) => "12{glyph}"
      else => if is_a_backspace(event) { "1" } else { "12?" }
    }

    mode = typing_12.after_event(event).app.mode
    entry = if mode is :typing(typed) | :editing_figures(_, typed) { typed } else { "" }
    expect entry == expected
  }
}

test "an entry with a ? anywhere in it is refused" {
  (unit_keys, whole) = each(("", "87.5"), ("f{left.repeat(2)}\r", `2' 6 1/2"`))
  start = unit_keys + each("e", "ef")
  expect typical_job("{start}{whole}\r").app.plan.job != typical_job(start).app.plan.job
  for at in 1..=whole.size {
    expect typical_job("{start}{whole[..at]}\t{whole[at..]}")
      .refusal_of("\r")
      .starts_with("Type a distance")
  }
}

test "Ctrl-H is Backspace, in a distance, in a figure and in the sketch" {
  expect typical_job("e1209{ctrl_h}0\r").millimeters_to_cut() == [1200]
  expect typical_job("u500\ref19{ctrl_h}4\r").millimeters_to_cut() == [486, none]
  expect typical_job("eu{ctrl_h}").app == typical_job("eu\x7f").app
}

test "Ctrl-Backspace is Backspace in a distance, but erases no pipe" {
  ctrl_backspace = Event.key(:backspace, :ctrl)
  expect typical_job("eu").after_event(ctrl_backspace).app == typical_job("eu").app

  var job = typical_job("e129").after_event(ctrl_backspace)
  _ = job.press("\r")
  expect job.millimeters_to_cut() == [12]
}

test "however a distance is emptied, the Backspaces that follow change nothing, and say why" (
  choices: List<(u8, Bool)>,
  are_ctrl_h: List<Bool>,
) {
  start = "u800\re2000\r" + each("", "mw", "t", "d")
  (text, keys) = entry(choices.first_items(3))
  typed = "4{keys}" + each("", "\t", "\t\r")
  var job = typical_job(start + typed)
  _ = job.press("\x7f".repeat(1 + text.char_count() + typed.count("\t")))

  earlier = typical_job(start).app
  for is_ctrl_h in are_ctrl_h.first_items(5) + [false] {
    screen = job.press(if is_ctrl_h { ctrl_h } else { "\x7f" })
    expect job.app.plan.job == earlier.plan.job and job.app.pen == earlier.pen
    expect screen.contains("Backspace has cleared the distance")
  }
}

test "after an emptied distance, any other key does as usual, and so does Backspace after it" {
  usual = typical_job("u800\re", size: (20, 8))
  emptied = typical_job("u800\re4{ctrl_h}", size: (20, 8))
  for event in every_key() + [Event.paste("12")] {
    if not is_a_backspace(event) {
      expect emptied.after_event(event).app == usual.after_event(event).app
    }
  }
}
