// onenet BOX BOX
//
// Prints the flat shapes that fold into either of two boxes.
import cli
import io
import system
import ./box { Cuboid, Pair }

// Finds paper cutouts that fold into either of two boxes with the same surface area.
// Give each box as its three sides, as in: onenet 1x1x5 1x2x3
data Options { first: Text, second: Text }

Options is cli.Cli { first as "BOX", second as "OTHER_BOX" }

type Refused { message: Text }

fn read_box(text: Str) -> Cuboid {
  Cuboid.parse(text) catch problem {
    fail Refused {
      message: match problem {
        :malformed => "\"{text}\" isn't a box: give three whole sides above 0, as in 1x2x3"
        :too_large => too_large(text)
      },
    }
  }
}

fn read_pair(options: Options) -> Pair {
  first = read_box(options.first)
  second = read_box(options.second)
  Pair.of(first, second) catch refusal {
    fail Refused {
      message: match refusal {
        :unequal_areas => "the surface areas differ: {first} has {first.area()} squares and {second} has {second.area()}"
        :same_box => "both boxes are {first}: give two different ones"
        :too_large => too_large("{first}")
      },
    }
  }
}

fn too_large(name: Str) -> Text {
  "{name} is too large: a box can have at most {box.max_area} squares"
}

fn main() -> u8 {
  options = cli.read<Options>("onenet") catch e { return cli.report(e) }
  pair = read_pair(options) catch e {
    return io.report(2, "onenet: {system.unquoted_line(e.message)}")
  }

  Console.print("{pair.first} and {pair.second} both have {pair.first.area()} squares")
  0
}
