// These tests run the real main on a simulated machine. Each section has the tests of one rule.
import file_details
import server/scenarios {
  CommandResult, main_host, read_file, run_command, start_command, write_file,
}
import ./drawing
import ./entries
import ./paper { Length }

fn with_tool(scene: fn()) { scenarios.run(main, autostart: false, scene) }

// The last line of a whole search of the smallest pair.
const found_all = "The whole search found 2,294 cutouts for 1x1x5 and 1x2x3.\n"

const older = "An older file.\n"

// Each line's text comes with how many times in a row it's expected.
fn best_lines(runs: [(Int, Str)]) -> Text {
  var text = "", place = 0
  for (count, line) in runs {
    for _ in 0..count {
      place += 1
      text.add("Best {place}: {line} mm\n")
    }
  }

  text
}

fn is_sheet(path: Str) -> Bool { read_file(path) is some(text) and text.starts_with("<svg ") }

// ---- The help ----

test "the help warns that large boxes need a limit" with scenarios {
  with_tool(() => {
    expect run_command("--help").stdout.contains("Large boxes need --limit with --best")
  })
}

test "the help has the size of square" with scenarios {
  with_tool(() => { expect run_command("--help").stdout.contains("--square MM") })
}

// ---- Bad boxes and options are refused ----

fn refusal(message: Str) -> CommandResult {
  CommandResult { exit_code: 2, stderr: "onenet: {message}\n" }
}

test "boxes that can't share a cutout are refused" with scenarios {
  with_tool(() => {
    expect run_command("1x1x5 4x2x1")
      == refusal("the surface areas differ: 1x1x5 has 22 squares and 1x2x4 has 28")
    expect run_command("1x2x3 3x2x1") == refusal("both boxes are 1x2x3: give two different ones")
    expect run_command("1x1x5 1x2")
      == refusal("\"1x2\" isn't a box: give three whole sides above 0, as in 1x2x3")
    expect run_command("1x1x257 1x2x171")
      == refusal("1x1x257 is too large: a box can have at most 1024 squares")
    expect run_command("1x1x5000 1x2x3")
      == refusal("1x1x5000 is too large: a box can have at most 1024 squares")
    expect run_command("1x1x5").exit_code == 2
  })
}

test "a limit of 0 is refused" with scenarios {
  with_tool(() => { expect run_command("1x1x5 1x2x3 -n 0").exit_code == 2 })
}

test "a bad paper or a bad number of cutouts is refused" with scenarios {
  with_tool(() => {
    for size in ["99x297", "a4"] {
      expect run_command("1x1x5 1x2x3 --paper {size}") == refusal(
        "--paper must be A4, A3, letter, or two whole sides of 100 to 2000 mm, as in 305x305"
      )
    }

    for number in ["0", "101", "-1", "1.5", "many"] {
      result = run_command("1x1x5 1x2x3 --best {number}")
      expect result.exit_code == 2 and result.stdout == "" and result.stderr.contains("--best")
    }
  })
}

test "a bad size of square is refused before a search that wouldn't end" with scenarios {
  with_tool(() => {
    for boxes in ["1x1x5 1x2x3", "1x1x73 7x7x7"] {
      for size in ["4.9", "300.1", "12.75", "-20", "big"] {
        expect run_command("{boxes} --square {size}") == refusal(
          "--square must be from 5 to 300 mm, with at most one digit after a point, as in 20 or 12.7"
        )
      }
    }
  })
}

// ---- The ordinary list, and its count ----

test "cutouts are numbered, and come after one legend" with scenarios {
  with_tool(() => {
    result = run_command("3x2x1 1x5x1 --limit 2")
    expect result.exit_code == 0 and result.stderr == ""
    [legend, first, second, ending] = result.stdout.split_text("\n\n").list() else {
      panic("there should be four paragraphs")
    }

    expect legend == drawing.legend
    expect first.starts_with("Cutout 1\n1x2x3 ") and second.starts_with("Cutout 2\n1x2x3 ")
    expect ending == "Stopped at the limit of 2 cutouts for 1x2x3 and 1x1x5.\n"
  })
}

test "larger boxes are listed in a fixed order too, with any slits in the heading" with scenarios {
  with_tool(() => {
    ending = "Stopped at the limit of 3 cutouts for 1x3x6 and 3x3x3.\n"
    expect run_command("6x3x1 3x3x3 -n 3")
      == CommandResult { stdout: "{entries.legend}\n\n{entries.scouted}\n\n{ending}" }
  })
}

test "the boxes are named in the order given, each with its sides sorted" with scenarios {
  with_tool(() => {
    expect run_command("4x3x1 1x9x1 -c")
      == CommandResult { stdout: "The whole search found 4,509 cutouts for 1x3x4 and 1x1x9.\n" }
  })
}

test "a count says whether the search ran to its end" with scenarios {
  with_tool(() => {
    expect run_command("1x1x5 1x2x3 -c -n 1")
      == CommandResult { stdout: "Stopped at the limit of 1 cutout for 1x1x5 and 1x2x3.\n" }
    expect run_command("1x1x5 1x2x3 -c -n 5000") == CommandResult { stdout: found_all }
  })
}

test "a reader that goes away ends the search" with scenarios {
  with_tool(() => {
    process = start_command("1x1x9 1x3x4")
    process.close_output()
    expect process.wait_for_exit(1m) == 141
  })
}

// ---- The best cutouts are those with the largest squares ----

test "larger squares rank above fewer pinches, on A4 unless told otherwise" with scenarios {
  with_tool(() => {
    lines = best_lines([
      (5, "36.7 mm squares, 0 slits, 1 pinch, boxes 36.7x36.7x183.5 and 36.7x73.4x110.1"),
      (1, "31.6 mm squares, 0 slits, 0 pinches, boxes 31.6x31.6x158.0 and 31.6x63.2x94.8"),
    ])

    expect run_command("1x1x5 1x2x3 --best 6 --count")
      == CommandResult { stdout: "{lines}{found_all}" }
  })
}

test "a chosen cutout has its ordinary entry, and there may be fewer than were asked for"
    with scenarios {
  with_tool(() => {
    result = run_command("1x1x5 1x2x3 --limit 1 --best 3 --paper A3")
    expect result.exit_code == 0 and result.stderr == ""
    expect result.stdout == """
      {entries.legend}

      Best 1: 31.6 mm squares, 0 slits, 0 pinches, boxes 31.6x31.6x158.0 and 31.6x63.2x94.8 mm
      {entries.cutout_1}

      Stopped at the limit of 1 cutout for 1x1x5 and 1x2x3.

      """
  })
}

// ---- With --square, the best are the easiest that fit ----

test "a size of square alone chooses one cutout" with scenarios {
  with_tool(() => {
    expect run_command("1x1x5 1x2x3 --square 15 --count") == CommandResult {
      stdout: "Best 1: 15.0 mm squares, 0 slits, 0 pinches, boxes 15.0x15.0x75.0 and 15.0x30.0x45.0 mm\n{found_all}",
    }
  })
}

test "a size of square may have leading zeros, and a paper's longer side may come first"
    with scenarios {
  with_tool(() => {
    lines =
      best_lines([(2, "7.5 mm squares, 0 slits, 0 pinches, boxes 7.5x7.5x37.5 and 7.5x15.0x22.5")])
    expect run_command("1x1x5 1x2x3 --square 007.5 --paper 297x210 --best 2 -c")
      == CommandResult { stdout: "{lines}{found_all}" }
  })
}

test "at one size, fewer slits rank above fewer pinches" with scenarios {
  with_tool(() => {
    boxes = "boxes 5.0x10.0x15.0 and 5.0x5.0x25.0"
    lines = best_lines([
      (81, "5.0 mm squares, 0 slits, 0 pinches, {boxes}"),
      (1, "5.0 mm squares, 0 slits, 1 pinch, {boxes}"),
      (2, "5.0 mm squares, 1 slit, 0 pinches, {boxes}"),
    ])

    expect run_command("1x2x3 1x1x5 --limit 84 --square 5 --best 100 --count") == CommandResult {
      stdout: "{lines}Stopped at the limit of 84 cutouts for 1x2x3 and 1x1x5.\n",
    }
  })
}

test "at one size, the earlier of two that are as easy comes first" with scenarios {
  with_tool(() => {
    result = run_command("1x1x5 1x2x3 --limit 6 --square 25.4 --best 2 --paper A3")
    expect result.exit_code == 0 and result.stderr == ""
    expect result.stdout == """
      {entries.legend}

      Best 1: 25.4 mm squares, 0 slits, 0 pinches, boxes 25.4x25.4x127.0 and 25.4x50.8x76.2 mm
      {entries.cutout_1}

      Best 2: 25.4 mm squares, 0 slits, 0 pinches, boxes 25.4x25.4x127.0 and 25.4x50.8x76.2 mm
      {entries.cutout_2}

      Stopped at the limit of 6 cutouts for 1x1x5 and 1x2x3.

      """
  })
}

test "a cutout that's too large at the given size is passed over, even for a harder one"
    with scenarios {
  with_tool(() => {
    expect run_command("1x1x5 1x2x3 --square 36.8 --sheets out")
      == CommandResult { stdout: "No cutout fits the paper.\n{allowed("36.7")}{found_all}" }
    expect read_file("out/1.svg") is none

    lines = best_lines([
      (5, "31.7 mm squares, 0 slits, 1 pinch, boxes 31.7x31.7x158.5 and 31.7x63.4x95.1"),
    ])

    expect run_command("1x1x5 1x2x3 --square 31.7 --best 6 --count")
      == CommandResult { stdout: "{lines}{found_all}" }
  })
}

// ---- When nothing fits, I'm told so, and what size would ----

const none_so_far = "No cutout found so far fits the paper. Try a higher --limit.\n"

fn allowed(square: Str, paper: Str = "210.0x297.0") -> Text {
  "Those found allow squares of up to {square} mm on {paper} mm paper.\n"
}

test "it says so if no cutout fits the paper" with scenarios {
  with_tool(() => {
    expect run_command("1x1x49 3x3x15 --limit 5 --paper 100x100 --sheets out") == CommandResult {
      stdout: "{none_so_far}Stopped at the limit of 5 cutouts for 1x1x49 and 3x3x15.\n",
    }

    expect read_file("out/1.svg") is none
  })
}

test "a search that stopped at its limit only speaks for the cutouts that it found" with scenarios {
  with_tool(() => {
    expect run_command("1x1x5 1x2x3 --limit 1 --square 30") == CommandResult {
      stdout: "{none_so_far}{allowed("21.4")}Stopped at the limit of 1 cutout for 1x1x5 and 1x2x3.\n",
    }

    ending = "Stopped at the limit of 2,294 cutouts for 1x1x5 and 1x2x3.\n"
    expect run_command("1x1x5 1x2x3 --limit 2294 --square 36.8")
      == CommandResult { stdout: "{none_so_far}{allowed("36.7")}{ending}" }
  })
}

// These pass the 2,294 cutouts of 1x1x5 and 1x2x3, and the 36.7 mm that the best of them has on A4.
type AnyLimit = Int where 1 <= it <= 2400
type AnyTenths = Int where 200 <= it <= 400

test "I'm only told that no cutout fits if the whole search has none that does" (
  limit: AnyLimit,
  tenths: AnyTenths,
) with scenarios {
  with_tool(() => {
    printed = run_command("1x1x5 1x2x3 -c -n {limit} --square {Length.units(tenths)}").stdout
    if printed.contains("No cutout fits") { expect tenths > 367 }
    if not printed.starts_with("Best 1") {
      expect printed.starts_with(none_so_far) == printed.contains("Stopped at the limit")
    }
  })
}

test "a size that's too large is answered with the largest that fits, and that one does"
    with scenarios {
  with_tool(() => {
    write_file("out/1.svg", older)
    expect run_command("1x1x5 1x2x3 --square 37 --sheets out") == CommandResult {
      stdout: "No cutout fits the paper.\n{allowed("36.7")}{found_all}",
      stderr: "onenet: older sheets remain in the folder: 1.svg\n",
    }

    best = "36.7 mm squares, 0 slits, 1 pinch, boxes 36.7x36.7x183.5 and 36.7x73.4x110.1 mm"
    expect run_command("1x1x5 1x2x3 --limit 2295 --square 36.7 --count")
      == CommandResult { stdout: "Best 1: {best}\n{found_all}" }
  })
}

test "the paper is given to a tenth of a millimetre, with its shorter side first" with scenarios {
  with_tool(() => {
    expect run_command("1x3x3 1x1x7 --paper letter --square 26.7 --best 5 --count")
      == CommandResult {
        stdout: """
          No cutout fits the paper.
          Those found allow squares of up to 26.6 mm on 215.9x279.4 mm paper.
          The whole search found 1,080 cutouts for 1x3x3 and 1x1x7.

          """,
      }

    expect run_command("1x1x8 1x2x5 --limit 35701 --paper 1000x100 --square 300") == CommandResult {
      stdout: """
        No cutout fits the paper.
        Those found allow squares of up to 20.0 mm on 100.0x1000.0 mm paper.
        The whole search found 35,700 cutouts for 1x1x8 and 1x2x5.

        """,
    }
  })
}

test "no size is suggested if even 5 mm is too large" with scenarios {
  with_tool(() => {
    expect run_command("1x1x49 3x3x15 --limit 5 --paper 100x100 --square 5") == CommandResult {
      stdout: "{none_so_far}Stopped at the limit of 5 cutouts for 1x1x49 and 3x3x15.\n",
    }
  })
}

type SomeLimit = Int where 1 <= it <= 200
type PaperSide = Int where 100 <= it <= 2000

test "the size that I'm told is allowed chooses a cutout, and a tenth more chooses none" (
  limit: SomeLimit,
  sides: (PaperSide, PaperSide),
) with scenarios {
  with_tool(() => {
    command = "1x1x5 1x2x3 -c -n {limit} --paper {sides.0}x{sides.1}"
    refused = run_command("{command} --square 300").stdout
    rest = refused.cut_text("squares of up to ").1 else panic("it should give a size")
    square = Length.read(rest.cut(' ').0) else panic("that should be a length")
    for option in ["", " --square {square}"] {
      expect run_command("{command}{option}").stdout.starts_with("Best 1: {square} mm squares")
    }

    expect run_command("{command} --square {square + 0.1}").stdout == refused
  })
}

// ---- The chosen cutouts' sheets are written ----

test "sheets alone choose one cutout for A4, and their folder is made" with scenarios {
  with_tool(() => {
    expect run_command("1x1x5 1x2x3 -n 9 --sheets new/out")
      == run_command("1x1x5 1x2x3 -n 9 --best 1 --paper A4")
    expect is_sheet("new/out/1.svg") and read_file("new/out/2.svg") is none
  })
}

test "a count still writes sheets, which replace only the files of their names" with scenarios {
  with_tool(() => {
    for name in ["1.svg", "8.svg", "notes.txt"] { write_file("out/{name}", "mine") }
    lines = best_lines([
      (6, "40.7 mm squares, 0 slits, 0 pinches, boxes 40.7x40.7x203.5 and 40.7x81.4x122.1"),
      (1, "40.7 mm squares, 0 slits, 1 pinch, boxes 40.7x40.7x203.5 and 40.7x81.4x122.1"),
    ])

    expect run_command("1x1x5 1x2x3 --paper 305x305 --best 7 --count --sheets out")
      == CommandResult {
        stdout: "{lines}{found_all}",
        stderr: "onenet: older sheets remain in the folder: 8.svg\n",
      }

    for number in 1..=7 { expect is_sheet("out/{number}.svg") }
    expect read_file("out/8.svg") == "mine" and read_file("out/notes.txt") == "mine"
  })
}

test "a size of square is on the sheets too" with scenarios {
  with_tool(() => {
    lines = best_lines([
      (3, "12.7 mm squares, 0 slits, 0 pinches, boxes 12.7x38.1x38.1 and 12.7x12.7x88.9"),
    ])

    expect run_command("1x3x3 1x1x7 --square 12.7 --best 3 --paper letter --count --sheets out")
      == CommandResult {
        stdout: "{lines}The whole search found 1,080 cutouts for 1x3x3 and 1x1x7.\n",
      }

    for number in 1..=3 {
      expect read_file("out/{number}.svg") is some(text) and text.contains(": 12.7x12.7x88.9 mm")
    }
  })
}

// ---- A folder that can't take sheets is refused before the search ----

fn set_mode(path: Path, mode: Int) {
  main_host().run_function(() => file_details.chmod(path, mode))
}

test "a folder that can't be made is reported before a search that wouldn't end" with scenarios {
  with_tool(() => {
    write_file("taken", "A file, and not a folder.\n")
    for boxes in ["1x1x5 1x2x3", "1x1x73 7x7x7"] {
      result = run_command("{boxes} --sheets taken")
      expect result.exit_code == 3 and result.stdout == ""
      expect result.stderr.starts_with("onenet: can't make the folder \"taken\": ")
    }
  })
}

test "a read-only folder is reported before a search that wouldn't end" with scenarios {
  with_tool(() => {
    write_file("out/1.svg", older)
    set_mode("out", 0o555)
    for boxes in ["1x1x5 1x2x3", "1x1x73 7x7x7"] {
      expect run_command("{boxes} --count --sheets out") == CommandResult {
        exit_code: 3,
        stderr: "onenet: can't write in the folder \"out\": access is denied\n",
      }
    }
  })
}

test "whatever a folder allows, it either takes the sheet or is refused at once, with no litter"
    with scenarios {
  rights = each(0..8)
  with_tool(() => {
    write_file("out/notes.txt", older)
    set_mode("out", 64 * rights)
    result = run_command("1x1x5 1x2x3 -n 1 --sheets out")
    set_mode("out", 0o700)
    names = main_host().run_function(() => io.list_names("out"))

    // Making a file takes the rights to write and to enter, but not the right to list.
    if rights is 3 | 7 {
      expect result.exit_code == 0 and result.stderr == "" and names == ["1.svg", "notes.txt"]
    } else {
      expect result.exit_code == 3 and result.stdout == "" and names == ["notes.txt"]
      expect result.stderr.contains(" the folder \"out\": ")
    }

    expect read_file("out/notes.txt") == older
  })
}

// ---- Neither the sheets nor the printout is lost with the other ----

test "a sheet that can't be written is named, and the printout isn't lost" with scenarios {
  with_tool(() => {
    write_file("out/2.svg/inside", "mine")
    result = run_command("1x1x5 1x2x3 -n 9 --best 3 --sheets out")
    expect result.exit_code == 3
    expect result.stderr.starts_with("onenet: can't write the sheet \"out/2.svg\": ")
    expect result.stdout == run_command("1x1x5 1x2x3 -n 9 --best 3").stdout
    expect is_sheet("out/1.svg") and read_file("out/2.svg/inside") == "mine"
  })
}

test "no sheet is tried after one that can't be written, so a later one stays as it was"
    with scenarios {
  with_tool(() => {
    write_file("out/2.svg/inside", "mine")
    write_file("out/3.svg", older)
    lines = best_lines([
      (3, "36.7 mm squares, 0 slits, 1 pinch, boxes 36.7x36.7x183.5 and 36.7x73.4x110.1"),
    ])

    result = run_command("1x1x5 1x2x3 --best 3 --count --sheets out")
    expect result.exit_code == 3
    expect result.stdout == "{lines}{found_all}"
    [unwritten, warning] = result.stderr.lines() else panic("there should be two messages")
    expect unwritten.starts_with("onenet: can't write the sheet \"out/2.svg\": ")
    expect warning == "onenet: older sheets remain in the folder: 3.svg"
    expect is_sheet("out/1.svg") and read_file("out/3.svg") == older
  })
}

test "a reader that goes away doesn't lose the sheets" with scenarios {
  with_tool(() => {
    process = start_command("1x1x5 1x2x3 -n 9 --best 2 --sheets out")
    process.close_output()
    expect process.wait_for_exit(1m) == 141 and is_sheet("out/2.svg")
  })
}

// ---- I'm told of older sheets ----

test "sheets that this run didn't write are named in order of number, and left alone"
    with scenarios {
  with_tool(() => {
    names = ["1.svg", "2.svg", "3.svg", "10.svg", "notes.txt"]
    for name in names { write_file("out/{name}", older) }
    expect run_command("1x1x5 1x2x3 --square 25 --count --sheets out") == CommandResult {
      stdout: "Best 1: 25.0 mm squares, 0 slits, 0 pinches, boxes 25.0x25.0x125.0 and 25.0x50.0x75.0 mm\n{found_all}",
      stderr: "onenet: older sheets remain in the folder: 2.svg, 3.svg, 10.svg\n",
    }

    expect is_sheet("out/1.svg") and names[1..].all(name => read_file("out/{name}") == older)
  })
}

type FileNumber = Int where 0 <= it <= 101
type Few = Int where 1 <= it <= 4
type Mishap = nothing | too_large | folder_in_the_way(Few) | full_disk | reader_gone

test "however a search ends, just the sheets that it didn't write are named" (
  numbers: List<FileNumber>,
  wanted: Few,
  mishap: Mishap,
) with scenarios {
  with_tool(() => {
    for name in ["01.svg", "2.svg.bak", "3.SVG", "below/4.svg"] { write_file("out/{name}", older) }
    if mishap is :folder_in_the_way(number) { write_file("out/{number}.svg/inside", older) }
    files = numbers.filter(number => not (mishap is :folder_in_the_way(taken) and number == taken))
    for number in files { write_file("out/{number}.svg", older) }
    if mishap is :full_disk {
      main_host().edit_disk((edit disk) => { disk.free_bytes = 0 })
    }

    square = if mishap is :too_large { 300 } else { 5 }
    process = start_command("1x1x5 1x2x3 -n 4 --best {wanted} --square {square} --sheets out")
    if mishap is :reader_gone { process.close_output() }
    expect process.wait_for_exit(1m) == match mishap {
      :nothing | :too_large => 0
      :folder_in_the_way(number) => if number <= wanted { 3 } else { 0 }
      :full_disk => 3
      :reader_gone => 141
    }

    var names = List<Text>()
    for number in files.sorted() {
      if read_file("out/{number}.svg") != older {
        expect 1 <= number <= wanted and is_sheet("out/{number}.svg")
      } else if 1 <= number <= 100 {
        names.push_unique("{number}.svg")
      }
    }

    warning = "onenet: older sheets remain in the folder: {names.join(", ")}"
    told = process.stderr().lines().filter(line => not line.contains("can't write the sheet"))
    expect if names.is_empty() { told.is_empty() } else { told == [warning] }
  })
}

test "the last sheet's name is looked for too, and so is a link" with scenarios {
  with_tool(() => {
    for name in ["out/100.svg", "out/101.svg", "kept.svg"] { write_file(name, older) }
    main_host().run_function(() => file_details.make_symlink("../kept.svg", "out/7.svg"))
    expect run_command("1x1x5 1x2x3 -n 1 --sheets out").stderr
      == "onenet: older sheets remain in the folder: 7.svg, 100.svg\n"
  })
}

test "it says so if it can't tell whether older sheets remain" with scenarios {
  with_tool(() => {
    write_file("out/2.svg", older)
    main_host().edit_disk((edit disk) => { disk.denied = ["out/2.svg"] })
    result = run_command("1x1x5 1x2x3 -n 1 --sheets out")
    expect result.exit_code == 0 and is_sheet("out/1.svg")
    expect result.stderr
      == "onenet: can't look for older sheets such as \"out/2.svg\": access is denied\n"
  })
}
