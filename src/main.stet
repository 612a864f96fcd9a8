// onenet BOX OTHER_BOX [--limit N] [--count]
//
// Prints the flat shapes that fold into either of two boxes.
import cli
import io
import system
import ./box { Cuboid, Pair }
import ./printout { Printout }
import ./search
import ./surface { Surface }

// Finds paper cutouts that fold into either of two boxes with the same surface area.
// Give each box as its three sides, as in: onenet 1x1x5 1x2x3
data Options {
  first: Text,
  second: Text,
  limit: Limit?,  // stop after N cutouts
  count: Bool,    // print only how many there are
}

type Limit = Int where it >= 1, "must be at least 1"

Options is cli.Cli {
  first as "BOX", second as "OTHER_BOX", limit as "-n --limit N", count as "-c --count"
}

type Refused { message: Text }

fn read_box(text: Str) -> Cuboid {
  Cuboid.parse(text) catch problem {
    fail Refused {
      message: match problem {
        :malformed => "\"{text}\" isn't a box: give three whole sides above 0, as in 1x2x3"
        :too_large => too_large(text)
      },
    }
  }
}

fn read_pair(options: Options) -> Pair {
  first = read_box(options.first)
  second = read_box(options.second)
  Pair.of(first, second) catch refusal {
    fail Refused {
      message: match refusal {
        :unequal_areas => "the surface areas differ: {first} has {first.area()} squares and {second} has {second.area()}"
        :same_box => "both boxes are {first}: give two different ones"
        :too_large => too_large("{first}")
      },
    }
  }
}

fn too_large(name: Str) -> Text {
  "{name} is too large: a box can have at most {box.max_area} squares"
}

// Prints the nets as they're found, and then how many there were.
fn list_nets(pair: Pair, options: Options) {
  (first, second) = (Surface.new(pair.first), Surface.new(pair.second))
  var printout = Printout.new(is_drawn: not options.count)
  search.each_batch(first, second, cutouts => {
    wanted = if options.limit is some(limit) { limit - printout.count } else { cutouts.size }
    printout.replace_pages(cutouts.first_items(wanted), first, second)
    for page in printout.pages {
      if not page.is_empty() { io.write_stdout(page) }
    }

    if options.limit == printout.count { :stop } else { :go_on }
  })

  count = printout.count
  ending = if options.limit == count { "Stopped at the limit of" } else { "The whole search found" }
  cutouts = count.with_noun("cutout", "cutouts")
  io.write_stdout("{ending} {cutouts} for {pair.first} and {pair.second}.\n")
}

fn main() -> u8 {
  options = cli.read<Options>("onenet") catch e { return cli.report(e) }
  pair = read_pair(options) catch e {
    return io.report(2, "onenet: {system.unquoted_line(e.message)}")
  }

  list_nets(pair, options) catch e {
    // A reader such as `head` has seen enough, which needs no message.
    if e.reason is :closed { return 141 }
    return io.report(3, "onenet: output was lost: {e}")
  }

  0
}
