// What the screen shows, and what each key does.
import extra/term_ui as ui
import extra/tui { Run, Style }
import ./app { App }
import ./map { Scale }
import ./phrase_book { Entry }
import ./speech { Speech }
import ./visit { Line, Status }

const step_time = 250ms

const min_columns = 80
const min_rows = 24
const border_columns = 2

const muted = Style { dim: true }
const phrase = Style { color: :cyan }
const bold = Style { bold: true }

pub fn show(edit app: App) {
  handle_keys(edit app)
  if app.visit.status is :walking and ui.every("step", step_time) { app.visit.advance() }

  ui.with_size((columns, rows) => {
    if columns < min_columns or rows < min_rows {
      return ui.text(
        "Please make the window at least {min_columns} by {min_rows}, or press Esc to quit."
      )
    }

    scale = scale_for(columns, rows)
    ui.row(height: :fill, () => {
      ui.column(width: :fixed(scale.map_columns() + border_columns), () => {
        town_panel(app, scale)
        conversation_panel(edit app)
      })

      phrase_book_panel(app.page)
    })

    key_line(app.visit.status)
  })
}

// These come before the text input, which would otherwise take some of them.
fn handle_keys(edit app: App) {
  ui.intercept_keys(event => {
    match event {
      :key(:char('g'), :ctrl) => app.visit.add_hint()
      :key(:char('r'), :ctrl) => app.restart()
      :key(:char('n'), :ctrl) => app.next_town()
      :key(:tab, :plain) => app.turn_page(1)
      :key(:tab, :shift) => app.turn_page(-1)
      :key(:escape, _) => ui.quit()
      else => return false
    }

    true
  })
}

fn key_line(status: Status) {
  keys = [
    ("Enter", enter_help(status)),
    ("Tab", "phrases"),
    ("PgUp", "back"),
    ("^G", "hint"),
    ("^R", "retry"),
    ("^N", "new town"),
    ("Esc", "quit"),
  ]
  runs = keys.flat_map(((key, help)) => [
    Run { text: " {key}", style: bold },
    Run { text: " {help} ", style: muted },
  ])
  ui.styled_text(runs, wraps: false)
}

table enter_help(status: Status) -> Str {
  :listening or :asking(_) => "say"
  :walking                 => "hurry"
  :arrived                 => "next"
}

table placeholder(status: Status) -> Str {
  :listening => "Type directions in Spanish"
  :asking(_) => "Answer her, or give new directions"
  :walking   => "She's on her way…"
  :arrived   => "¡Muy bien! Press Enter for another town"
}

fn scale_for(columns: Size, rows: Size) -> Scale {
  Scale {
    columns: if columns >= 110 { 13 } else { map.smallest.columns },
    rows: if rows >= 34 { 4 } else { map.smallest.rows },
  }
}

fn town_panel(app: App, scale: Scale) {
  arrow = map.arrow(app.visit.pose.heading)
  title = if app.visit.status is :walking {
    "{arrow} {app.visit.following}"
  } else {
    "Town {app.town_number} · {arrow} visitor · ◉ semáforo"
  }

  ui.panel(title, () => {
    ui.canvas(
      height: :fixed(scale.map_rows()),
      (edit frame) => map.draw(edit frame, app.visit, scale),
    )
  })
}

fn phrase_book_panel(index: Size) {
  page = phrase_book.pages[index]
  ui.panel("Phrases {index + 1}/{phrase_book.pages.size} {page.title}", width: :fill, () => {
    ui.with_size((columns, _) => {
      for entry in page.sentences + page.words { show_entry(entry, columns) }
    })
  })
}

fn show_entry(entry: Entry, columns: Size) {
  translation = "  {entry.english}"
  if entry.spanish.char_count() + translation.char_count() <= columns {
    return ui.styled_text([
      Run { text: entry.spanish, style: phrase },
      Run { text: translation, style: muted },
    ])
  }

  ui.text(entry.spanish, style: phrase)
  ui.row(() => {
    ui.label("", width: :fixed(2))
    ui.text(entry.english, style: muted, width: :fill)
  })
}

fn conversation_panel(edit app: App) {
  ui.panel("Conversation", height: :fill, () => {
    count = app.visit.conversation.size

    // A new line gives the list a new name, which brings it back to its end if it was scrolled up.
    ui.scroll_list("conversation {count}", count, follows_end: true, takes_focus: false, index => {
      show_line(app.visit.conversation[index])
    })

    ui.row(() => {
      ui.label("> ", style: bold, width: :fixed(2))
      hint = placeholder(app.visit.status)
      if ui.text_input(
        "directions",
        edit app.draft,
        placeholder: hint,
        max_rows: 3,
        history: app.history,
      ) {
        app.enter()
      }
    })
  })
}

fn show_line(line: Line) {
  match line {
    :directions(typed) => spoken_by("Tú", :cyan, () => ui.text(typed))
    :correction(wording, slips) => spoken_by("Casi", :yellow, () => {
      ui.text(wording, style: Style { color: :yellow })
      ui.text(slips.map(slip => slip.tip()).join(" "), style: muted)
    })
    :hint(sentence) => spoken_by("Hint", :green, () => ui.text(sentence))
    :remark(said) => spoken_by("Ella", :magenta, () => show_speech(said))
    :question(clause, said) => spoken_by("Ella", :magenta, () => {
      show_speech(Speech { ..said, spanish: "«{clause}»… {said.spanish}" })
    })
  }
}

fn spoken_by(speaker: Str, color: tui.Color, content: fn()) {
  ui.row(() => {
    ui.label(speaker, style: Style { color, bold: true }, width: :fixed(5))
    ui.column(width: :fill, content)
  })
}

fn show_speech(said: Speech) {
  ui.text(said.spanish, style: bold)
  ui.text(said.english, style: muted)
}
