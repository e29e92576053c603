// sidebyside [--paragraphs] OLD NEW
//
// Shows two versions of a text side by side, until the user quits.
import cli
import io
import screen_io { ScreenIo }
import terminal
import extra/term_ui as ui
import ./app { App }
import ./comparison { Comparison }
import ./document { Document }
import ./view

// Shows two versions of a text side by side.
data Options {
  original: cli.File,  // the version on the left
  revised: cli.File,   // the version on the right
  paragraphs: Bool,    // start by comparing paragraphs, however they're filled (w switches)
}

Options is cli.Cli { original as "OLD", revised as "NEW" }

// How long the program has to finish after a signal such as SIGTERM.
const time_to_stop = 5s

// Takes over the terminal, runs the view until it ends, and then puts the terminal back.
fn run_on_screen(edit app: App) -> ui.Ending {
  (ending, received) = terminal.full_screen(time_to_stop, screen => with ScreenIo = screen.io() {
    ui.run(edit app, (edit draft, edit provider) => with ui.View = edit provider {
      view.show(edit draft)
    })
  })

  // If a signal stopped the program, it exits by that signal once main has returned.
  if received is some(signal) { Signals.exit_with_signal(signal) }
  ending
}

fn read_document(file: cli.File) -> Document { Document.new(file.text(), io.read(file.path())) }

fn main() -> u8 {
  options = cli.read<Options>("sidebyside") catch e { return cli.report(e) }
  (left, right) = (read_document(options.original), read_document(options.revised)) catch e {
    return io.report(2, "sidebyside: {e}")
  }

  var app =
    App.new(Comparison.new(left, right, if options.paragraphs { :paragraphs } else { :lines }))
  ending = run_on_screen(edit app) catch e {
    return io.report(1, "sidebyside: can't use the terminal: {e}")
  }

  match ending {
    :quit => 0
    :interrupted => 130  // as a shell reports Ctrl-C
  }
}
