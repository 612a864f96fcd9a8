// onenet BOX OTHER_BOX [--limit N] [--count] [--best N] [--paper SIZE] [--square MM]
//   [--sheets FOLDER]
//
// Prints the flat shapes that fold into either of two boxes.
import cli
import file_changes
import file_details
import io
import parallel
import system
import ./box { Cuboid, Pair }
import ./paper { Paper, SquareSide, parse_square }
import ./printout { Pages, Printout }
import ./sheet
import ./shortlist { Shortlist, Wanted, most_wanted }

// Finds paper cutouts that fold into either of two boxes with the same surface area.
// Give each box as its three sides, as in: onenet 1x1x5 1x2x3
// Large boxes need --limit with --best, which prints nothing until the search ends.
data Options {
  first: Text,
  second: Text,
  limit: Limit?,      // stop after N cutouts
  count: Bool,        // print only how many there are
  best: Wanted?,      // print only the N that make the biggest boxes, from 1 to 100
  paper: Text?,       // A4 (the default), A3, letter, or mm as in 305x305; implies --best 1
  square: Text?,      // pick the easiest that fit with squares of MM, 5 to 300; implies --best 1
  sheets: cli.File?,  // also write their sheets to print, as 1.svg and so on; implies --best 1
}

type Limit = Int where it >= 1, "must be at least 1"

Options is cli.Cli {
  first as "BOX",
  second as "OTHER_BOX",
  limit as "-n --limit N",
  count as "-c --count",
  best as "--best N",
  paper as "--paper SIZE",
  square as "--square MM",
  sheets as "--sheets FOLDER"
}

type Refused { message: Text }

fn read_box(text: Str) -> Cuboid {
  Cuboid.parse(text) catch problem {
    fail Refused {
      message: match problem {
        :malformed => "\"{text}\" isn't a box: give three whole sides above 0, as in 1x2x3"
        :too_large => too_large(text)
      },
    }
  }
}

fn read_pair(options: Options) -> Pair {
  first = read_box(options.first)
  second = read_box(options.second)
  Pair.of(first, second) catch refusal {
    fail Refused {
      message: match refusal {
        :unequal_areas => "the surface areas differ: {first} has {first.area()} squares and {second} has {second.area()}"
        :same_box => "both boxes are {first}: give two different ones"
        :too_large => too_large("{first}")
      },
    }
  }
}

fn too_large(name: Str) -> Text {
  "{name} is too large: a box can have at most {box.max_area} squares"
}

// Returns none if every cutout is to be listed.
fn read_shortlist(options: Options) -> Shortlist? {
  is_implied = options.paper is not none or options.square is not none or options.sheets is not none
  if options.best is none and not is_implied { return none }
  size = Paper.parse(options.paper else "A4") else fail Refused {
    message: "--paper must be A4, A3, letter, or two whole sides of 100 to 2000 mm, as in 305x305",
  }

  Shortlist.new(size, options.best else 1, options.square.map(text => read_square(text)))
}

fn read_square(text: Str) -> SquareSide {
  parse_square(text) else fail Refused {
    message: "--square must be from 5 to 300 mm, with at most one digit after a point, as in 20 or 12.7",
  }
}

// Runs the search, and prints any entries as they're found.
fn list_nets(edit printout: Printout) {
  var ready: Pages = [], next: Pages = []
  while not printout.is_over {
    if ready.all(page => page.is_empty()) {
      printout.fill(edit next)
    } else {
      // One core writes a batch while the others make the next.
      _ = parallel.both_complete(() => write(ready), () => printout.fill(edit next))
    }

    swap(edit ready, edit next)
  }

  write(ready)
}

// Prints any cutouts that were chosen, and then how many were found.
fn print_ending(printout: Printout, pair: Pair) {
  if printout.shortlist is some(best) { printout.report_best(best, page => io.write_stdout(page)) }

  ending = if printout.is_at_limit() { "Stopped at the limit of" } else { "The whole search found" }
  cutouts = printout.count.with_noun("cutout", "cutouts")
  io.write_stdout("{ending} {cutouts} for {pair.first} and {pair.second}.\n")
}

fn write(pages: Pages) {
  for page in pages { Stdout.write(page) }
  if Stdout.flush() is :failed(reason) { fail io.Error { path: "standard output", reason } }
}

fn sheet_name(place: Int) -> Text { "{place}.svg" }

// Stops at the first that fails, and counts those before it.
fn save_sheets(printout: Printout, folder: Path, edit saved_count: Int) {
  best = printout.shortlist else panic("--sheets implies --best")
  for i, choice in best.chosen {
    page = sheet.draw(printout.net_of(choice), best.paper, choice.fit)
    io.save("{folder}/{sheet_name(i + 1)}", page)
    saved_count = i + 1
  }
}

// Each name is looked up, since a folder that can be written can't always be listed.
fn warn_of_older_sheets(folder: Path, saved_count: Int) {
  var names = List<Text>()
  for place in saved_count + 1..=most_wanted {
    name = sheet_name(place)
    found = file_details.metadata("{folder}/{name}", follow: false)
    if found is some(entry) and entry.kind is not :folder { names.push(name) }
  }

  if not names.is_empty() {
    io.print_error("onenet: older sheets remain in the folder: {names.join(", ")}")
  }
}

fn report_lost_output(e: io.Error) -> u8 {
  // A reader such as `head` has seen enough, which needs no message.
  if e.reason is :closed { 141 } else { io.report(3, "onenet: output was lost: {e}") }
}

fn main() -> u8 {
  options = cli.read<Options>("onenet") catch e { return cli.report(e) }
  (pair, shortlist) = (read_pair(options), read_shortlist(options)) catch e {
    return io.report(2, "onenet: {system.unquoted_line(e.message)}")
  }

  sheets = options.sheets?.path()
  if sheets is some(folder) {
    io.make_folders(folder) catch e { return io.report(3, "onenet: can't make the folder {e}") }

    // A trial file with no name can't be left behind or replace one of the user's.
    _ = file_changes.create_unnamed(folder) catch e {
      return io.report(3, "onenet: can't write in the folder {e}")
    }
  }

  var printout =
    Printout.new(pair, options.limit, is_drawn: not options.count, shortlist: shortlist)
  list_nets(edit printout) catch e { return report_lost_output(e) }

  // The search may have been long, so neither the sheets nor the printout is lost with the other.
  var unsaved: io.Error? = none, saved_count = 0, exit_code: u8 = 0
  if sheets is some(folder) {
    save_sheets(printout, folder, edit saved_count) catch e { unsaved = e }
  }

  print_ending(printout, pair) catch e { exit_code = report_lost_output(e) }
  if unsaved is some(e) {
    exit_code = io.report(3, "onenet: can't write the sheet {e}")
  }

  if sheets is some(folder) {
    warn_of_older_sheets(folder, saved_count) catch e {
      Log.line("onenet: can't look for older sheets such as {e}")
    }
  }

  exit_code
}
