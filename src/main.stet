// textart
//
// A studio for painting banners and welcome screens in colored characters.
import cli
import io
import screen_io { ScreenIo }
import terminal
import extra/term_ui as ui
import ./alt_keys
import ./app { App }
import ./art_file
import ./artwork { Artwork, max_side }
import ./export
import ./source_file
import ./view

type Side = Int where 1 <= it <= max_side

// Paints banners and welcome screens in colored characters.
data Options {
  file: cli.File,     // the work to open, or to start if it doesn't exist
  print: Bool,        // print the work as colored text, without opening the studio
  from: cli.File?,    // start a new work from colored text or another work
  width: Side?,       // the columns of a new canvas (default 80, or those of SOURCE)
  height: Side?,      // the rows of a new canvas (default 20, or those of SOURCE)
  auto_export: Bool,  // export to FILE.ans after each save in this run
}
  where not print or (width is none and height is none), "--print doesn't take a size",
    not print or from is none, "--print doesn't take --from",
    not (print and auto_export), "--print doesn't take --auto-export"

Options is cli.Cli { file as "FILE", from as "--from SOURCE" }

// By itself, cli doesn't give the limit for a size that's too large even for an Int.
fn with_limit(take refusal: cli.Error) -> cli.Error {
  is_about_size = refusal.reason is :invalid and "{refusal.name}" is "--width" | "--height"
  if is_about_size {
    cli.invalid("textart", "{refusal.name} must be 1 to {max_side}")
  } else {
    refusal
  }
}

// A new canvas fills a terminal of 80 by 24, apart from the studio's own rows.
const default_width = 80
const default_height = 20

// Takes over the terminal, runs the view until it ends, and then puts the terminal back. Returns
// the exit code.
fn run_on_screen(edit app: App) -> u8 {
  (ending, received) = terminal.full_screen(grace: forever, screen => with ScreenIo = screen.io() {
    app.was_shown = true
    options = ui.Options { uses_mouse: false, uses_alt: false }
    with alt_keys.Input = alt_keys.Unread(), ScreenIo = alt_keys.BracketingScreen {} {
      ui.run(edit app, options, (edit draft, edit provider) => with ui.View = edit provider {
        view.show(edit draft)
      })
    }
  })

  // If a signal stopped the program, it exits by that signal once main has returned.
  if received is some(signal) { Signals.exit_with_signal(signal) }
  match ending {
    :quit => 0
    :interrupted => 130  // as a shell reports Ctrl-C
  }
}

// Why a command can't go ahead.
data Refused { exit_code: u8, reason: LogLine }

fn load(file: cli.File) -> Artwork {
  art_file.load(file.path()) catch art_file.NotAnArtwork(_) {
    fail Refused {
      exit_code: 1,
      reason: "{file} isn't a textart file, or it's damaged. To bring in colored text, use textart NEW --from {file}",
    }
  }
}

fn print_work(file: cli.File) -> u8 {
  io.write_stdout(export.colored_text(load(file).flattened()))
  0
}

// What the studio starts with. `is_new` says that the work's file doesn't exist yet.
data Start { app: App, is_new: Bool }

// Opens the work in FILE, or starts a blank one if there's no such file.
fn open_work(options: Options) -> Start {
  // A work that was loaded is passed on as it is.
  claim if succeeds and art_file.load returned _ {
    any art_file.load(_) returned loaded { result.app.studio.workspace.artwork == loaded }
  }

  path = options.file.path()
  artwork = load(options.file) catch io.Error { reason: :missing, .. } {
    blank = Artwork(options.width else default_width, options.height else default_height)
    return Start { app: App(path, blank, options.auto_export), is_new: true }
  }

  if (options.width else artwork.width) != artwork.width
      or (options.height else artwork.height) != artwork.height {
    fail Refused {
      exit_code: 2,
      reason: "--width and --height are for a new file. To resize this one, open it and press z",
    }
  }

  Start { app: App(path, artwork, options.auto_export), is_new: false }
}

// Starts a new work from the picture in SOURCE.
fn start_from(source: cli.File, options: Options) -> Start {
  claim never uses files except [files.read]

  (file, path) = (options.file, options.file.path())
  if io.stat(path) is not none {
    fail Refused {
      exit_code: 2,
      reason: "--from is for a new file, and {file} exists. To add to a work, open it and press I",
    }
  }

  if would_export_over(source.path(), path) {
    fail Refused {
      exit_code: 2,
      reason: "exporting {file} would replace {source}. Give the new work another name, such as {file}-new",
    }
  }

  imported = source_file.read(source.path()) catch e {
    fail Refused { exit_code: 1, reason: "can't bring in {source}: {e}" }
  }

  width = options.width else imported.picture.width
  height = options.height else imported.picture.height
  Start { app: App.starting_from(path, imported, width, height, options.auto_export), is_new: true }
}

// A name that can't be followed can be neither brought in nor exported to.
fn would_export_over(source: Path, work: Path) -> Bool {
  io.is_same_file(source, art_file.export_path(work)) catch _ { false }
}

// Runs the studio, and rescues any work that it leaves unsaved. Returns the exit code.
fn run_studio(take start: Start) -> u8 {
  // The studio never opens before a save to its file has been tried, whether that's new or not.
  claim before run_on_screen(_) { art_file.check_can_save(start.app.file.path) called }

  var app = take start.app

  // Say so now if the work couldn't be saved, and not after it has been painted. One that exists
  // may still be looked at.
  art_file.check_can_save(app.file.path) catch e {
    if start.is_new { fail e }
    app.warn("You won't be able to save {e}")
  }

  exit_code = run_on_screen(edit app) catch e {
    io.report(1, "textart: can't use the terminal: {e}")
  }

  if app.has_quit or not app.was_shown or not app.has_unsaved_work() { return exit_code }

  // The terminal closed or a signal came, so there was no chance to ask.
  rescued = art_file.rescue(app.file.path, app.studio.workspace.artwork) catch e {
    return io.report(1, "textart: your unsaved work was lost: {e}")
  }

  io.report(exit_code, "textart: your unsaved work is in {rescued.display()}")
}

fn main() -> u8 {
  // No signal starts a countdown, which could end the program before it has rescued the work.
  claim before terminal.full_screen(grace, _) { grace == forever }

  // The studio opens only on FILE, and never before a save has been tried.
  claim before run_on_screen(_) { art_file.check_can_save called }
  claim before run_studio(start) {
    any cli.read<Options>(_) returned given { start.app.file.path == given.file.path() }
  }

  // No command line makes a canvas of more than 1000 by 1000.
  claim before Artwork.new(width, height) { width <= 1000 and height <= 1000 }

  // Saves export only if the command line says so.
  claim before run_studio(start) {
    any cli.read<Options>(_) returned given { start.app.file.auto_exports == given.auto_export }
  }

  // What --print prints is the export of the work that was opened.
  claim before io.write_stdout(text) {
    any art_file.load(_) returned opened { text == export.colored_text(opened.flattened()) }
  }

  options = cli.read<Options>("textart") catch e { return cli.report(with_limit(e)) }
  {
    if options.print {
      print_work(options.file)
    } else if options.from is some(source) {
      run_studio(start_from(source, options))
    } else {
      run_studio(open_work(options))
    }
  } catch e {
    match e {
      Refused(refused) => io.report(refused.exit_code, "textart: {refused.reason}")
      io.Error(reason) => io.report(1, "textart: {reason}")
    }
  }
}
