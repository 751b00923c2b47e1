// The game on a terminal that has colors.
import server/scenarios { start_command }
import ./main { played, with_game }

fn shown_on_terminal(arguments: Str) -> Text {
  process = start_command("TERM=xterm-256color {arguments}", has_terminal: true)
  process.type_text("wrong\rfilter yellow cw\rquit\r")
  expect process.wait_for_exit(1s) == 0
  process.stdout()
}

fn without_colors(text: Str) -> Text {
  var kept = "", in_escape = false
  for char in text.chars {
    if char == '\u{1b}' { in_escape = true }
    if not in_escape { kept.push_char(char) }
    if char == 'm' { in_escape = false }
  }

  kept
}

test "color is for a terminal that wants it, and changes none of the letters" with scenarios {
  with_game(() => {
    plain = shown_on_terminal("--job 7 --plain")
    colored = shown_on_terminal("--job 7")
    expect not plain.contains("\u{1b}")
    expect colored.contains("\u{1b}[38;5;224;48;5;160mr \u{1b}[0m")
    expect without_colors(colored).words().list() == plain.words().list()
    expect shown_on_terminal("NO_COLOR=1 --job 7") == plain
    expect not played("TERM=xterm-256color --job 7", "").contains("\u{1b}")
  })
}
