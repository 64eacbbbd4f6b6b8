// handover FOLDER
//
// A shift handover editor in which text fades with age. The notes are kept in FOLDER.
import cli
import io
import printf
import screen_io { ScreenIo }
import system
import terminal
import zone
import extra/term_ui as ui
import ./app { App }
import ./view

// Edits the shift handover notes in FOLDER, which is created if it's missing.
data Options { folder: cli.File }

Options is cli.Cli { folder as "FOLDER" }

// A filed note never changes: the only file that's ever replaced is the draft, and none is renamed
// or removed. `save_new` fails if its name is taken.
claim before io.Folder.save(_, name, _, _, _) { name == "draft.json" }

// Every save is on the disk before it returns.
claim before io.Folder.save(_, _, _, _, durable) { durable }
claim before io.Folder.save_new(_, _, _, _, durable) { durable }

claim never uses files except [
  files.read,
  io.lock,
  io.make_folders,
  io.Folder.open_to_edit,
  io.Folder.save,
  io.Folder.save_new,
]

// How long the program has to finish after a signal such as SIGTERM.
const time_to_stop = 5s

// Takes over the terminal, runs the view until it ends, and then puts the terminal back.
fn run_on_screen(edit app: App) -> ui.Ending {
  (ending, received) = terminal.full_screen(time_to_stop, screen => with ScreenIo = screen.io() {
    ui.run(edit app, ui.Options { uses_mouse: false }, (edit draft, edit provider) => {
      with ui.View = edit provider { view.show(edit draft, Clock.now()) }
    })
  })

  // If a signal stopped the program, it exits by that signal once main has returned.
  if received is some(signal) { Signals.exit_with_signal(signal) }
  ending
}

fn print_draft(app: App) {
  draft = app.editor?.draft_to_save() else return
  for paragraph in draft.paragraphs.filter(each => draft.keeps(each)) {
    Console.print(
      printf.replace_control_chars("{paragraph.section.name}: {paragraph.text.plain()}")
    )
  }
}

fn lock(folder: Path) -> io.Lock {
  io.make_folders(folder)
  io.lock("{folder}/", 0s)
}

fn report(problem: Str) -> u8 { io.report(1, "handover: {system.unquoted_line(problem)}") }

fn main() -> u8 {
  options = cli.read<Options>("handover") catch e { return cli.report(e) }
  folder = options.folder.path()
  _lock = lock(folder) catch e {
    return report(if e.reason is :busy { "these notes are open in another window" } else { "{e}" })
  }

  var app = App.open(folder, zone.local(system.time_zone())) catch e { return report("{e}") }
  code: u8 = match run_on_screen(edit app) {
    :quit => 0
    :interrupted => 130  // as a shell reports Ctrl-C
  } catch e {
    report("can't use the terminal: {e}")
  }

  app.save_draft()
  cause = app.save_failure else return code
  print_draft(app)
  report("the draft couldn't be saved, so it's printed above: {cause}")
}
