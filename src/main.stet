// onenet BOX OTHER_BOX [--limit N] [--count]
//
// Prints the flat shapes that fold into either of two boxes.
import cli
import io
import parallel
import system
import ./box { Cuboid, Pair }
import ./printout { Pages, Printout }

// Finds paper cutouts that fold into either of two boxes with the same surface area.
// Give each box as its three sides, as in: onenet 1x1x5 1x2x3
data Options {
  first: Text,
  second: Text,
  limit: Limit?,  // stop after N cutouts
  count: Bool,    // print only how many there are
}

type Limit = Int where it >= 1, "must be at least 1"

Options is cli.Cli {
  first as "BOX", second as "OTHER_BOX", limit as "-n --limit N", count as "-c --count"
}

type Refused { message: Text }

fn read_box(text: Str) -> Cuboid {
  Cuboid.parse(text) catch problem {
    fail Refused {
      message: match problem {
        :malformed => "\"{text}\" isn't a box: give three whole sides above 0, as in 1x2x3"
        :too_large => too_large(text)
      },
    }
  }
}

fn read_pair(options: Options) -> Pair {
  first = read_box(options.first)
  second = read_box(options.second)
  Pair.of(first, second) catch refusal {
    fail Refused {
      message: match refusal {
        :unequal_areas => "the surface areas differ: {first} has {first.area()} squares and {second} has {second.area()}"
        :same_box => "both boxes are {first}: give two different ones"
        :too_large => too_large("{first}")
      },
    }
  }
}

fn too_large(name: Str) -> Text {
  "{name} is too large: a box can have at most {box.max_area} squares"
}

// Prints the nets as they're found, and then how many there were.
fn list_nets(pair: Pair, options: Options) {
  var printout = Printout.new(pair, options.limit, is_drawn: not options.count)
  var ready: Pages = [], next: Pages = []
  while not printout.is_over {
    if ready.all(page => page.is_empty()) {
      printout.fill(edit next)
    } else {
      // One core writes a batch while the others make the next.
      _ = parallel.both_complete(() => write(ready), () => printout.fill(edit next))
    }

    swap(edit ready, edit next)
  }

  write(ready)
  count = printout.count
  ending = if options.limit == count { "Stopped at the limit of" } else { "The whole search found" }
  cutouts = count.with_noun("cutout", "cutouts")
  io.write_stdout("{ending} {cutouts} for {pair.first} and {pair.second}.\n")
}

fn write(pages: Pages) {
  for page in pages { Stdout.write(page) }
  if Stdout.flush() is :failed(reason) { fail io.Error { path: "standard output", reason } }
}

fn main() -> u8 {
  options = cli.read<Options>("onenet") catch e { return cli.report(e) }
  pair = read_pair(options) catch e {
    return io.report(2, "onenet: {system.unquoted_line(e.message)}")
  }

  list_nets(pair, options) catch e {
    // A reader such as `head` has seen enough, which needs no message.
    if e.reason is :closed { return 141 }
    return io.report(3, "onenet: output was lost: {e}")
  }

  0
}
