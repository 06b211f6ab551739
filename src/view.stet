// Puts the screen together, and hands each key to the exercise.
import extra/term_ui as ui
import extra/tui { Frame, Run }
import ./app { App }
import ./format
import ./help
import ./keys
import ./lanes
import ./layout { Layout, gutter_columns, min_columns, min_rows }
import ./panel
import ./record { sample_ms }
import ./review
import ./theme

// The extra ones are left out unless the bottom row has room for them all.
data Hint { keys: Text, meaning: Text, is_extra: Bool = false }

const key_hints = [
  Hint { keys: "↑↓", meaning: "station" },
  Hint { keys: "←→", meaning: "cursor" },
  Hint { keys: "+-", meaning: "zoom" },
  Hint { keys: "p s", meaning: "pick" },

  Hint { keys: "g", meaning: "grade", is_extra: true },
  Hint { keys: "a", meaning: "aside", is_extra: true },
  Hint { keys: "t", meaning: "table", is_extra: true },
  Hint { keys: "c", meaning: "circles", is_extra: true },

  Hint { keys: "r", meaning: "reveal" },
  Hint { keys: "n", meaning: "new" },
  Hint { keys: "?", meaning: "help" },
  Hint { keys: "q", meaning: "quit" },
]

pub type Dialog = help | table_of_picks | confirm_next_quake | confirm_quit

pub data Screen { app: App, dialog: Dialog? = none }

// This runs several times for each key, so the state changes only inside a handler.
pub fn show(edit screen: Screen) {
  ui.with_size((columns, rows) => {
    layout = Layout.of_screen(columns, rows) else return ask_for_room()

    handle_keys(edit screen, layout)
    ui.canvas((edit frame) => draw(edit frame, screen.app, layout))
    match screen.dialog {
      :help => help_dialog(edit screen)
      :table_of_picks => table_dialog(edit screen)
      :confirm_next_quake => next_quake_dialog(edit screen, layout)
      :confirm_quit => quit_dialog(edit screen)
      none => {}
    }
  })
}

// There may be no room for a dialog either, so q doesn't ask first.
fn ask_for_room() {
  ui.text("Make the terminal at least {min_columns} by {min_rows}, or press q to quit.")
  if ui.is_pressed(:char('q')) { ui.quit() }
}

fn handle_keys(edit screen: Screen, layout: Layout) {
  for binding in keys.bindings {
    for key in binding.keys {
      if ui.is_pressed(key, mods: binding.mods) {
        screen.app.apply(binding.action, layout.trace_columns)
      }
    }
  }

  if ui.is_pressed(:char('?')) { screen.dialog = :help }
  if ui.is_pressed(:char('t')) { screen.dialog = :table_of_picks }
  if ui.is_pressed(:char('n')) {
    if screen.app.has_unfinished_work() {
      screen.dialog = :confirm_next_quake
    } else {
      screen.app.apply(:next_quake, layout.trace_columns)
    }
  }

  if ui.is_pressed(:char('q')) {
    if screen.app.has_unfinished_work() { screen.dialog = :confirm_quit } else { ui.quit() }
  }
}

fn help_dialog(edit screen: Screen) {
  ui.dialog("help", "How to locate a quake (Esc closes this)", width: :fit, () => {
    help.show()
    if is_dismissed() or ui.is_pressed(:char('?')) or ui.is_pressed(:enter) { screen.dialog = none }
  })
}

fn table_dialog(edit screen: Screen) {
  ui.dialog("table", "Your picks (Esc closes this)", width: :fit, () => {
    review.show(screen.app)
    if is_dismissed() or ui.is_pressed(:char('t')) { screen.dialog = none }
  })
}

fn next_quake_dialog(edit screen: Screen, layout: Layout) {
  ui.dialog("next", "Go on to the next quake?", () => {
    ui.text("Your picks will be lost. Press y to go on, or Esc to stay.")
    if is_dismissed() or ui.is_pressed(:char('n')) { screen.dialog = none }
    if ui.is_pressed(:char('y')) {
      screen.app.apply(:next_quake, layout.trace_columns)
      screen.dialog = none
    }
  })
}

fn quit_dialog(edit screen: Screen) {
  ui.dialog("quit", "Quit?", () => {
    ui.text("Your picks will be lost. Press y to quit, or Esc to stay.")
    if is_dismissed() or ui.is_pressed(:char('n')) { screen.dialog = none }
    if ui.is_pressed(:char('y')) { ui.quit() }
  })
}

// In a dialog, q only closes it, so that it can't cost the student their picks.
fn is_dismissed() -> Bool { ui.is_pressed(:escape) or ui.is_pressed(:char('q')) }

fn draw(edit frame: Frame, app: App, layout: Layout) {
  frame.put_frame(0, 0, theme.blank((frame.columns, frame.rows)))
  frame.put_row(0, 0, title(app, layout, frame.columns))

  var left = theme.blank((gutter_columns + layout.trace_columns, layout.rows))
  lanes.draw(edit left, app, layout)
  frame.put_frame(0, 1, left)

  var right = theme.blank((layout.panel_columns(), layout.rows))
  panel.draw(edit right, app, layout)
  frame.put_frame(frame.columns - right.columns, 1, right)

  frame.put_row(0, frame.rows - 1, hints(frame.columns))
}

// The program's name is left out unless there's room for it beside all the rest.
fn title(app: App, layout: Layout, columns: Size) -> List<Run> {
  column_ms = app.timeline.window(layout.trace_columns).scale * sample_ms
  figures: List<Run> = [
    Run { text: "quake {app.number}   cursor ", style: theme.muted },
    Run { text: "{format.seconds(app.timeline.cursor * sample_ms)} s", style: theme.bright },
    Run { text: "   {format.seconds(column_ms)} s a column", style: theme.muted },
  ]

  name = Run { text: "Locate the Earthquake", style: theme.bright }
  named = [name, Run { text: "   ", style: theme.muted }] + figures
  if named.sum(run => run.text.char_count()) <= columns { named } else { figures }
}

fn hints(columns: Size) -> List<Run> {
  has_room = key_hints.map(hint => "{hint.keys} {hint.meaning}").join("  ").char_count() <= columns
  key_hints.filter(hint => has_room or not hint.is_extra).flat_map(hint => [
    Run { text: hint.keys, style: theme.bright },
    Run { text: " {hint.meaning}  ", style: theme.muted },
  ])
}
