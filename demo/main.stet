// Prints a coverage map as SVG. Each of seven masts serves one cluster of cells, a drive crosses
// them in a straight line, and a red edge shows each place where a call is handed to the next mast.
import hexgrid { Cell, Cluster, Corner, Edge, Plane, Point, Region, origin }
import markup

const mast_range = 3
const plane: Plane = Plane(:pointy_top, 20.0, origin_at: Point(400.0, 350.0))

// Returns the edges at which a walk passes from one cluster to another.
fn handovers(walk: [Cell]) -> List<Edge> {
  var edges = List<Edge>()
  for step in 1..walk.size {
    (cluster, _) = walk[step - 1].divide(mast_range)
    if cluster.has(walk[step]) { continue }
    edges.push(walk[step - 1].edge_with(walk[step]) else panic("a walk has no gaps"))
  }

  edges
}

fn svg_points(points: [Point]) -> Text {
  points.map(point => "{point.x.to_fixed(1)},{point.y.to_fixed(1)}").join(" ")
}

fn draw_cell(cell: Cell, color: Str) -> Html {
  "<polygon points='{svg_points(plane.outline(cell))}' fill='{color}' stroke='white'/>\n"
}

fn draw_border(corners: [Corner]) -> Html {
  points = svg_points(corners.map(corner => plane.corner(corner)))
  "<polygon points='{points}' fill='none' stroke='#233044' stroke-width='2'/>\n"
}

fn draw_handover(edge: Edge) -> Html {
  ends = edge.corners().map(corner => plane.corner(corner))
  "<polyline points='{svg_points(ends)}' stroke='crimson' stroke-width='8'/>\n"
}

fn main() {
  clusters = origin.disc(1).map(position => Cluster(position, mast_range))
  drive = plane.cell_at(Point(130.0, 470.0)).line_to(plane.cell_at(Point(640.0, 200.0)))

  var shapes = List<Html>()
  for index, cluster in clusters {
    for cell in cluster.cells() {
      lightness = 52 + 12 * cell.distance_to(cluster.center())
      shapes.push(draw_cell(cell, "hsl({40 + 42 * index} 60% {lightness}%)"))
    }
  }

  for cell in drive { shapes.push(draw_cell(cell, "#23304499")) }
  for cluster in clusters {
    for outline in Region(cluster.cells()).outlines() { shapes.push(draw_border(outline.outer)) }
  }

  for edge in handovers(drive) { shapes.push(draw_handover(edge)) }

  picture: Html = """
    <svg xmlns='http://www.w3.org/2000/svg' viewBox='0 0 800 700' stroke-linecap='round'>
    {shapes}</svg>
    """

  Console.print(picture.text())
}
