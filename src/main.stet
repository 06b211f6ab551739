// quake
//
// Runs the exercise on the terminal until the student quits.
import cli
import io
import screen_io { ScreenIo }
import terminal
import extra/term_ui as ui
import ./app { App }
import ./quake { QuakeNumber }
import ./view { Screen }

// Locate an earthquake by marking wave arrivals on simulated station traces.
data Options {
  quake: QuakeNumber?,  // start with this quake, and not a random one
}

Options is cli.Cli { quake as "NUMBER" }

// A random quake gets a number that's short enough to tell a classmate.
const random_quakes = 9999

// How long the program has to finish after a signal such as SIGTERM.
const time_to_stop = 5s

// Takes over the terminal, runs the view until it ends, and then puts the terminal back.
fn run_on_screen(edit state: Screen) -> ui.Ending {
  (ending, received) = terminal.full_screen(time_to_stop, screen => with ScreenIo = screen.io() {
    ui.run(
      edit state,
      ui.Options { uses_mouse: false },
      (edit draft, edit provider) => with ui.View = edit provider { view.show(edit draft) },
    )
  })

  // If a signal stopped the program, it exits by that signal once main has returned.
  if received is some(signal) { Signals.exit_with_signal(signal) }
  ending
}

fn main() -> u8 {
  options = cli.read<Options>("quake") catch e { return cli.report(e) }
  number = options.quake else (1 + Random.below(random_quakes))
  var state = Screen { app: App(number) }
  ending = run_on_screen(edit state) catch e {
    return io.report(1, "quake: can't use the terminal: {e}")
  }

  match ending {
    :quit => 0
    :interrupted => 130  // as a shell reports Ctrl-C
  }
}
