// A Session runs the view with no terminal.
import ./tests/support/samples { at, sample_town }
import ./visit { Visit }

type Screen { app: App, session: ui.Session }

fn Screen.new(columns: Int = 80, rows: Int = 24) -> Screen {
  Screen {
    app: App { town_number: 1, visit: Visit.new(sample_town(), at(1, 2, :east)) },
    session: ui.Session.new((columns, rows)),
  }
}

// Returns the text on the screen after these keys are typed.
fn Screen.press(edit self, keys: Str) -> Text {
  @session.send_keys(keys)
  @session.render((edit provider) => with ui.View = edit provider { show(edit @app) }).text()
}

test "she walks a step at a time, under the clause that she's following" {
  var screen = Screen.new()
  expect screen.press("").contains("¿dónde está la panadería?")
  _ = screen.press("camina dos cuadras\r")
  for x in 1..=4 {
    screen.session.advance(step_time)
    expect screen.press("").contains("► camina dos cuadras")
    expect screen.app.visit.pose == at(x, 2, :east)
  }

  screen.session.advance(step_time)
  expect screen.press("").contains("Estoy en una esquina")
}

test "Enter hurries her, and keeps what has been typed since" {
  var screen = Screen.new()
  expect screen.press("camina dos cuadras\rgira\r").contains("> gira")
  expect screen.app.visit.pose == at(4, 2, :east)
}

test "a correction and a question are both shown" {
  var screen = Screen.new()
  shown = screen.press("girar\r\r")
  expect shown.contains("As a command, say «gira».")
    and shown.contains("¿A la izquierda o a la derecha?")
}

test "after she arrives, Enter brings the next town" {
  var screen = Screen.new()
  expect screen.press("está a la izquierda\r\r").contains("¡Muy bien!")
  expect screen.press("\r").contains("Town 2")
}

test "Ctrl-R puts her back at the start, and Up brings back the directions" {
  var screen = Screen.new()
  start = screen.press("\x0e")
  expect screen.press("da media vuelta\r\r") != start
  expect screen.press("\x12") == start
  expect screen.press("\x1b[A").contains("> da media vuelta")
}

test "a window that's too small says so" {
  var screen = Screen.new(60, 20)
  expect screen.press("").contains("at least 80 by 24")
}

test "Tab goes round the phrase book, and each page fits the smallest window" {
  var screen = Screen.new()
  for last_line in [
    "1st, 2nd, 3rd, 4th",
    "and, then",
    "The bakery is on the",
    "la calle  street",
    "al final  at the end",
    "next to the bank",
  ] {
    expect screen.press("").contains(last_line)
    _ = screen.press("\t")
  }

  expect screen.press("").contains("1/6") and screen.press("\x1b[Z").contains("6/6")
}

test "Ctrl-G suggests a sentence for where she is now" {
  var screen = Screen.new()
  expect screen.press("\x07").contains("Hint Está a la izquierda.")
  expect screen.press("da la vuelta\r\r\x07").contains("Hint Da media vuelta.")
}

test "the corrections to several clauses fit on the screen with her reply" {
  var screen = Screen.new()
  shown = screen.press("girar izquierda, girar derecha y camina una cuadras\r\r")
  expect shown.contains("Casi gira a la izquierda … gira a la derecha")
    and shown.contains("What now?")
  expect shown.contains("Esc quit")
  expect not shown.contains("Perdón") and screen.press("\x1b[5~").contains("Perdón")
  expect screen.press("\x07").contains("Hint")
}

test "a large window has a larger map, and still has room for the rest" {
  var screen = Screen.new(110, 34)
  shown = screen.press("gira\r\r")
  expect shown.contains("│   PANADERÍA   │")
  expect ["Left or right?", "1st, 2nd, 3rd, 4th", "Esc quit"].all(text => shown.contains(text))
}

type Aside = wait | hint | turn_page | scroll | enter

test "waiting, hurrying and other keys don't change where her directions end" (
  asides: List<Aside>,
) {
  var screen = Screen.new()
  for (line, end) in [
    ("cruza la calle, gira y camina una cuadra", at(3, 2, :east)),
    ("a la derecha", at(4, 4, :south)),
  ] {
    _ = screen.press("{line}\r")
    for aside in asides.first_items(20) {
      if aside is :wait { screen.session.advance(step_time) }
      _ = screen.press(match aside {
        :wait => ""
        :hint => "\x07"
        :turn_page => "\t"
        :scroll => "\x1b[5~"
        :enter => "\r"
      })
    }

    _ = screen.press("\r")
    expect screen.app.visit.pose == end
  }

  expect screen.app.history.size == 2 and screen.app.visit.status == :listening
}

test "there's no hint while she walks, since it would be out of date when she stops" {
  var screen = Screen.new()
  expect not screen.press("camina dos cuadras\r\x07").contains("Hint")
}

test "the first town comes after the last" {
  var screen = Screen.new()
  screen.app = App.new(9999)
  expect screen.press("\x0e").contains("Town 1 ")
}

test "pasted lines don't run into each other" {
  var screen = Screen.new()
  _ = screen.press("\x1b[200~Cruza la calle\nEn el semáforo, gira a la derecha\x1b[201~\r\r")
  expect screen.app.visit.pose == at(6, 3, :south)
}

test "every word of every page is on the smallest screen" {
  var screen = Screen.new()
  index = each(0..phrase_book.pages.size)
  rows = screen.press("\t".repeat(index)).lines()
  panel = rows[1..22].map(row => row.trim_suffix("│").split_text("│").last() else "")
  page = phrase_book.pages[index]
  entries = (page.sentences + page.words).map(entry => "{entry.spanish} {entry.english}")
  expect panel.join(" ").words().list() == entries.join(" ").words().list()
}

const going_east = "Gira a la izquierda. Gira a la izquierda."

// The station is mentioned in a clause that she follows, or in one that's left waiting.
fn having_mentioned_the_station() -> Screen {
  var screen = Screen.new()
  screen.app = App.new(3)
  _ = screen.press("{going_east} {each("", "Gira. ")}Sigue hasta la estación.\r\r")
  screen
}

test "Ctrl-R makes her forget the buildings that were mentioned" {
  var screen = having_mentioned_the_station()
  expect screen.press("\x12{going_east} Está al lado.\r\r").contains("«está al lado»… No entiendo.")
  expect screen.app.visit.pose == at(1, 2, :east)
}

test "another town, by Ctrl-N or by arriving, makes her forget the buildings mentioned" {
  var screen = having_mentioned_the_station()
  expect screen.press(each("\x0e", "Está al lado.\r\r\r")).contains("Town 4")
  expect screen.press("Está al lado.\r\r").contains("«está al lado»… No entiendo.")
}
