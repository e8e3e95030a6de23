// The command: reads the calendar, saves the mended one, and prints what happened.
import cli
import io
import printf
import system
import time
import zone
import ./revision { Request, Revision, UnlistedName, revise }
import ./roommates { Day }
import ./syntax { Mistake }

// Nothing is saved in any other way than by `mend_file`.
claim never uses files except [files.read, mend_file]

// Mends a chore calendar in place, after someone has added an absence or a moving date.
// Exits with 1 if a turn is left open, and with 2 if the file can't be mended.
data Options {
  file: cli.File,
  dry_run: Bool,      // show the changes, but don't save them
  today: time.Date?,  // use this date, such as 2027-01-31, in place of the clock's
  share: Text?,       // after mending, give this roommate turns up to their share
  pay_back: Bool,     // after mending, give turns to those who owe, from those who are due
} where share is none or not pay_back, "--share and --pay-back can't be used together"

Options is cli.Cli {
  file as "FILE", dry_run as "-n --dry-run", today as "--today DATE", share as "--share NAME"
}

fn Options.request(self) -> Request {
  if @share is some(name) { :share(name) } else if @pay_back { :pay_back } else { :only_mend }
}

fn local_today() -> time.Date { zone.local(system.time_zone()).to_local(Clock.now()).date }

fn mend_file(path: Path, today: Day, request: Request, is_dry_run: Bool) -> Revision {
  claim if is_dry_run { io.update never called }
  claim never uses files except [files.read, io.update]

  if is_dry_run { return revise(io.read_text(path), today, request) }

  // Roommates who run this at the same time take turns.
  var outcome: Revision? = none
  io.update(path, contents => {
    bytes = contents else fail io.error(path, :missing)
    text = bytes.utf8() else fail io.error(path, :not_utf8)
    revised = revise(text, today, request)
    outcome = revised
    copy revised.text.bytes
  })

  outcome else panic("an update that succeeds has read the file")
}

fn refuse(message: Str) -> u8 { io.report(2, "mend-chores: {system.unquoted_line(message)}") }

fn main() -> u8 {
  options = cli.read<Options>("mend-chores") catch e { return cli.report(e) }
  today = options.today else (local_today() catch e { return refuse("{e}") })
  request = options.request()
  revised = mend_file(options.file.path(), today.day_number(), request, options.dry_run) catch e {
    return match e {
      Mistake(mistake) => refuse("{options.file.text()}:{mistake.line_number}: {mistake.message}")
      UnlistedName(unlisted) => refuse("--share: '{unlisted.name}' isn't listed after 'Roommates:'")
      io.Error(error) => refuse("{error.unquoted()}")
    }
  }

  for line in revised.report { Console.print(printf.replace_control_chars(line)) }
  Console.print(closing_line(revised.is_changed, options.dry_run))
  if revised.has_open_turns { 1 } else { 0 }
}

table closing_line(is_changed: Bool, is_dry_run: Bool) -> Str {
  false | _     => "Nothing to change."
  true  | true  => "Not saved, since this is a dry run."
  true  | false => "Saved."
}
