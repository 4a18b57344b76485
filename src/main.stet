// runorder FOLDER
//
// Arranges a soil lab's runs on the terminal, and keeps them in FOLDER.
import cli
import io
import json
import screen_io { ScreenIo }
import terminal
import extra/term_ui as ui
import ./app { App }
import ./folder
import ./view

// App's claims about what's saved would mean little if something else could save a lab.
claim never uses folder.Folder.save except [App.commit]
claim never uses folder.Folder.write except [folder.Folder.save]

// Arranges a soil lab's runs, and works out what must be rerun.
data Options {
  folder: cli.File,  // where the lab's work is kept, which is created if it's missing
}

Options is cli.Cli { folder as "FOLDER" }

// How long the program has to finish after a signal such as SIGTERM.
const time_to_stop = 5s

// Takes over the terminal, runs the view until it ends, and then puts the terminal back.
fn run_on_screen(edit app: App) -> ui.Ending {
  (ending, received) = terminal.full_screen(time_to_stop, screen => with ScreenIo = screen.io() {
    ui.run(edit app, (edit draft, edit provider) => with ui.View = edit provider {
      view.show(edit draft)
    })
  })

  // If a signal stopped the program, it exits by that signal once main has returned.
  if received is some(signal) { Signals.exit_with_signal(signal) }
  ending
}

fn main() -> u8 {
  options = cli.read<Options>("runorder") catch e { return cli.report(e) }
  root = options.folder.path()
  _lock = folder.lock(root) catch e {
    if e.reason is :busy {
      return io.report(1, "runorder: another copy is using that folder")
    }

    return io.report(1, "runorder: {e}")
  }

  (opened, lab) = folder.load(root) catch e {
    return match e {
      io.Error(problem) => io.report(1, "runorder: {problem}")
      json.Error(problem) => io.report(1, "runorder: lab.json is damaged: {problem}")
      folder.OutOfDate(problem) => {
        io.print_error("""
          runorder: lab.json is missing or out of date: it doesn't account for runs/{problem.report}.
          Put the latest one back. If that's lost, move the files of each run that has changed
          since out of runs/ and readings/, because their ids may be used again.
          """)
        1
      }
      folder.OtherRun(problem) => {
        io.print_error("""
          runorder: runs/{problem.report} doesn't match run {problem.number} in lab.json.
          If lab.json is old or is another folder's, put this folder's latest one back.
          If lab.json is right and the report was edited, move the report out of runs/.
          If it's of another run, move all of that run's files out of runs/ and readings/.
          A report that's missing is written again from lab.json.
          """)
        1
      }
    }
  }

  var app = App.new(opened, lab)
  app.restore_reports()
  ending = run_on_screen(edit app) catch e {
    return io.report(1, "runorder: can't use the terminal: {e}")
  }

  match ending {
    :quit => 0
    :interrupted => 130  // as a shell reports Ctrl-C
  }
}
