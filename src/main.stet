// onenet BOX OTHER_BOX [--limit N] [--count] [--best N] [--paper SIZE] [--square MM]
//   [--sheets FOLDER]
//
// Prints the flat shapes that fold into either of two boxes.
import cli
import io
import system
import ./box { Cuboid, Pair }
import ./folder { SheetFolder }
import ./listing { Listing }
import ./paper { Paper, SquareSide, parse_square }
import ./printout
import ./sheet
import ./shortlist { Shortlist, Wanted }

// Finds paper cutouts that fold into either of two boxes with the same surface area.
// Give each box as its three sides, as in: onenet 1x1x5 1x2x3
// Large boxes need --limit with --best, which prints nothing until the search ends.
data Options {
  first: Text,
  second: Text,
  limit: Limit?,      // stop after N cutouts
  count: Bool,        // print only how many there are
  best: Wanted?,      // print only the N that make the biggest boxes, from 1 to 100
  paper: Text?,       // A4 (the default), A3, letter, or mm as in 305x305; implies --best 1
  square: Text?,      // pick the easiest that fit with squares of MM, 5 to 300; implies --best 1
  sheets: cli.File?,  // also write their sheets to print, as 1.svg and so on; implies --best 1
}

type Limit = Int where it >= 1, "must be at least 1"

Options is cli.Cli {
  first as "BOX",
  second as "OTHER_BOX",
  limit as "-n --limit N",
  count as "-c --count",
  best as "--best N",
  paper as "--paper SIZE",
  square as "--square MM",
  sheets as "--sheets FOLDER"
}

// What the options ask to be done with the cutouts that are found.
type Job = list | count | choose(Shortlist) | make_sheets(Shortlist, Path)

type Refused { message: Text }

fn read_box(text: Str) -> Cuboid {
  Cuboid.parse(text) catch problem {
    fail Refused {
      message: match problem {
        :malformed => "\"{text}\" isn't a box: give three whole sides above 0, as in 1x2x3"
        :too_large => too_large(text)
      },
    }
  }
}

fn read_pair(options: Options) -> Pair {
  first = read_box(options.first)
  second = read_box(options.second)
  Pair.of(first, second) catch refusal {
    fail Refused {
      message: match refusal {
        :unequal_areas => "the surface areas differ: {first} has {first.area()} squares and {second} has {second.area()}"
        :same_box => "both boxes are {first}: give two different ones"
        :too_large => too_large("{first}")
      },
    }
  }
}

fn too_large(name: Str) -> Text {
  "{name} is too large: a box can have at most {box.max_area} squares"
}

fn read_job(options: Options) -> Job {
  if options.sheets is some(folder) { return :make_sheets(read_shortlist(options), folder.path()) }
  if options.best is not none or options.paper is not none or options.square is not none {
    return :choose(read_shortlist(options))
  }

  if options.count { :count } else { :list }
}

fn read_shortlist(options: Options) -> Shortlist {
  size = Paper.parse(options.paper else "A4") else fail Refused {
    message: "--paper must be A4, A3, letter, or two whole sides of 100 to 2000 mm, as in 305x305",
  }

  Shortlist.new(size, options.best else 1, options.square.map(text => read_square(text)))
}

fn read_square(text: Str) -> SquareSide {
  parse_square(text) else fail Refused {
    message: "--square must be from 5 to 300 mm, with at most one digit after a point, as in 20 or 12.7",
  }
}

// Returns the exit code for some printing.
fn try_to_print(print: fn() fails io.Error) -> u8 {
  print() catch e {
    // A reader such as `head` has seen enough, which needs no message.
    return if e.reason is :closed { 141 } else { io.report(3, "onenet: output was lost: {e}") }
  }

  0
}

fn rank(edit listing: Listing, take shortlist: Shortlist) -> Shortlist {
  listing.check_each(cutout => shortlist.offer(cutout))
  shortlist
}

fn make_sheets(edit listing: Listing, take shortlist: Shortlist, path: Path, is_drawn: Bool) -> u8 {
  var folder = SheetFolder.open(path) catch e { return io.report(3, "onenet: {e}") }
  best = rank(edit listing, shortlist)

  // The search may have been long, so neither the sheets nor the printout is lost with the other.
  folder.save(best.chosen.size, i => {
    choice = best.chosen[i]
    sheet.draw(listing.net_of(choice.cutout), best.paper, choice.fit)
  })

  exit_code = try_to_print(() => printout.print_best(best, listing, is_drawn))
  folder.report()
  if folder.has_failed() { 3 } else { exit_code }
}

fn main() -> u8 {
  options = cli.read<Options>("onenet") catch e { return cli.report(e) }
  (pair, job) = (read_pair(options), read_job(options)) catch e {
    return io.report(2, "onenet: {system.unquoted_line(e.message)}")
  }

  var listing = Listing.new(pair, options.limit)
  is_drawn = not options.count
  match take job {
    :list => try_to_print(() => printout.print_list(edit listing))
    :count => {
      listing.check_each(_ => {})
      try_to_print(() => printout.print_last_line(listing))
    }
    :choose(shortlist) => {
      best = rank(edit listing, shortlist)
      try_to_print(() => printout.print_best(best, listing, is_drawn))
    }
    :make_sheets(shortlist, path) => make_sheets(edit listing, shortlist, path, is_drawn)
  }
}
