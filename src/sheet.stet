// Draws a net as an SVG page, to print at full size or to give to a cutting machine.
import markup
import ./net { Net }
import ./paper { Fit, Paper }
import ./pattern { Action, Line, Pattern }

// Lengths are in millimetres. Even an edge of 5 mm shows the whole of its dashes' rhythm.
data Pen { group: Literal, width: Literal, dashes: Literal }

table pen_for(action: Action) -> Pen {
  :cut         => Pen { group: "cut", width: "0.35", dashes: "none" }
  :slit        => Pen { group: "slit", width: "1", dashes: "none" }
  :fold_first  => Pen { group: "fold-first", width: "0.3", dashes: "1.5 1" }
  :fold_second => Pen { group: "fold-second", width: "0.4", dashes: "0.4 0.6" }
  :fold_both   => Pen { group: "fold-both", width: "0.3", dashes: "3 0.8 0.4 0.8" }
}

pub fn draw(net: Net, paper: Paper, fit: Fit) -> Text {
  proved require paper.is_best_fit(net.cutout.columns, net.cutout.rows, fit)

  layout = Pattern.of(net, paper, fit)
  var groups = List<Html>()
  for action in Action.all {
    pen = pen_for(action)
    lines = layout.lines.filter(line => line.action == action).map(draw_line)
    groups.push("""
      <g id="{pen.group}" fill="none" stroke="black" stroke-width="{pen.width}" stroke-dasharray="{pen.dashes}">
      {lines}</g>

      """)
  }

  // One path for all the squares leaves no seams between them.
  tint =
    layout.squares.map(corners => "M{corners.map(at => "{at.x},{at.y}").join(" L")} Z").join(" ")
  (width, height) = ("{paper.width}", "{paper.height}")
  page: Html = """
    <svg xmlns="http://www.w3.org/2000/svg" width="{width}mm" height="{height}mm" viewBox="0 0 {width} {height}">
    <path id="tint" fill="#ececec" d="{tint}"/>
    {groups}</svg>

    """
  page.xml()
}

fn draw_line(line: Line) -> Html {
  "<line x1=\"{line.from.x}\" y1=\"{line.from.y}\" x2=\"{line.to.x}\" y2=\"{line.to.y}\"/>\n"
}
