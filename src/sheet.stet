// Draws a net as an SVG page, to print at full size or to give to a cutting machine.
import markup
import ./dashes { Rhythm, dashes_along }
import ./net { Net, Plan }
import ./paper { Fit, Length, Paper, finished_size, foot_margin }
import ./pattern { Action, Distance, Pattern, Position, distance }

// Lengths are in millimetres. A pen with no rhythm draws solid lines.
data Pen { group: Literal, width: Literal, rhythm: Rhythm? = none }

// Even an edge of 5 mm has room for both marks of each rhythm.
table pen_for(action: Action) -> Pen {
  :cut         => Pen { group: "cut", width: "0.35" }
  :slit        => Pen { group: "slit", width: "1" }
  :fold_first  => Pen { group: "fold-first", width: "0.3", rhythm: (1.2, 1.2) }
  :fold_second => Pen { group: "fold-second", width: "0.4", rhythm: (0.4, 0.4) }
  :fold_both   => Pen { group: "fold-both", width: "0.3", rhythm: (2, 0.4) }
}

// The key is the same on any paper, so it has to suit the narrowest.
const key_width: Length = 88
const sample_length: Length = 9

pub fn draw(net: Net, paper: Paper, fit: Fit) -> Text {
  proved require paper.is_fit(net.cutout.columns, net.cutout.rows, fit)

  layout = Pattern.of(net, paper, fit)
  groups = Action.all.map(action => {
    lines =
      layout.lines.filter(line => line.action == action).map(line => draw_line(line.from, line.to))
    draw_group(pen_for(action).group, action, fit.square, lines)
  })

  // One path for all the squares leaves no seams between them.
  tint =
    layout.squares.map(corners => "M{corners.map(at => "{at.x},{at.y}").join(" L")} Z").join(" ")
  (width, height) = ("{paper.width}", "{paper.height}")
  page: Html = """
    <svg xmlns="http://www.w3.org/2000/svg" width="{width}mm" height="{height}mm" viewBox="0 0 {width} {height}">
    <path id="tint" fill="#ececec" d="{tint}"/>
    {groups}{draw_key(net, paper, fit.square)}</svg>

    """
  page.xml()
}

// The key's lines are in groups of their own, or a cutting machine would cut them too.
fn draw_key(net: Net, paper: Paper, square: Length) -> Html {
  left = distance(paper.width - key_width).div(2, :down)
  top = distance(paper.height - foot_margin)
  rows = List.filled_by(5, row => Position { x: left, y: top + 4 + Distance.units(470 * row) })
  parts = [
    draw_sample(:cut, "Cut", rows[0]),
    draw_sample(:slit, "Slit", rows[0].moved(21, 0)),
    draw_sample(:fold_both, "Fold for both boxes", rows[0].moved(42, 0)),
    draw_sample(:fold_first, fold_label(net.first, square), rows[1]),
    draw_sample(:fold_second, fold_label(net.second, square), rows[2]),
    draw_label("Fold away from you, printed side outside.", rows[3]),
    draw_bar(rows[4]),
  ]

  "<g id=\"key\" font-family=\"Helvetica, Arial, sans-serif\" font-size=\"3\">\n{parts}</g>\n"
}

fn fold_label(plan: Plan, square: Length) -> Text {
  "Fold for {plan.box} only: {finished_size(plan.box, square)} mm"
}

fn draw_sample(action: Action, label: Str, at: Position) -> Html {
  line = draw_line(at, at.moved(distance(sample_length), 0))
  sample = draw_group("key-{pen_for(action).group}", action, sample_length, [line])
  "{sample}{draw_label(label, at.moved(10.5, 0))}"
}

fn draw_bar(start: Position) -> Html {
  end = start.moved(50, 0)
  ticks = [start, end].map(at => draw_line(at.moved(0, -1), at.moved(0, 1)))
  bar = draw_group("key-bar", :cut, 50, [draw_line(start, end)] + ticks)
  "{bar}{draw_label("50 mm at full size", end.moved(2, 0))}"
}

// The middle of the letters' height is level with `at`.
fn draw_label(text: Str, at: Position) -> Html {
  "<text x=\"{at.x}\" y=\"{at.y + 1}\">{text}</text>\n"
}

// Any dashes are fitted to lines of the given length. Only the ink stops short of a fold's ends, so
// a cutting machine still scores the whole of it.
fn draw_group(id: Str, action: Action, length: Length, lines: [Html]) -> Html {
  pen = pen_for(action)
  steps = pen.rhythm.map(rhythm => dashes_along(length, rhythm).map(step => "{step}").join(" "))
  """
    <g id="{id}" fill="none" stroke="black" stroke-width="{pen.width}" stroke-dasharray="{steps else "none"}">
    {lines}</g>

    """
}

fn draw_line(from: Position, to: Position) -> Html {
  "<line x1=\"{from.x}\" y1=\"{from.y}\" x2=\"{to.x}\" y2=\"{to.y}\"/>\n"
}
