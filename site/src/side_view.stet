// The leaves along an escape route, seen from the side. The clue is on the left, and the rim is on
// the right.
import ./game
import ./rules/findings { Finding }
import ./rules/routes { Escape }
import ./rules/water
import ./wording

const step = 15.0
const left = 62.0
const room = 226.0

data Column { x: F64, height: Int, level: Int }

// The ground is at 0, so everything above it has a negative y.
fn y_of(height: Int) -> F64 { -step * F64(height) }

pub view SideView(finding: Finding) {
  route = finding.escape.route
  width = min(52.0, room / F64(route.size))
  columns = columns_along(finding.escape, width)
  end = left + width * F64(route.size)
  needed = finding.height + finding.wanted
  top = y_of(max(needed, finding.escape.barrier)) - 8.0

  <svg
    viewBox="0 {top} 340 {2.0 - top}"
    role="img"
    aria-label={wording.describe_route(game.attempt, route)}
  >
    for at, column in columns key at { <Leaf column={column} width={width}/> }
    <path class="spill" d={spill_path(columns, width)}/>
    <text class="out" x={end + 24.0} y="-3">"out"</text>
    <line class="needed" x1={left - 5.0} x2={end} y1={y_of(needed)} y2={y_of(needed)}/>
    <text class="needed-label" x={left - 8.0} y={y_of(needed) + 4.0}>"needs {needed}"</text>
  </svg>
}

view Leaf(column: Column, width: F64) {
  Column { x, height, level } = column

  <g class="column height-{height}">
    <rect class="pool" x={x} y={y_of(level)} width={width} height={step * F64(level - height)}/>
    <rect class="stem" x={x} y={y_of(height)} width={width} height={step * F64(height)} rx="2"/>
    <text class="figure" x={x + width / 2.0} y="-3">"{height}"</text>
  </g>
}

// A route may cross a lower pool on its way, so each cell's water is drawn at its own level.
fn columns_along(escape: Escape, width: F64) -> List<Column> {
  escapes = water.lowest_escapes(game.rosette, game.attempt.leaves)
  escape.route.filter_map(cell => Column {
    x: left + width * F64(try escape.route.find(cell)),
    height: try game.attempt.leaves[cell],
    level: try escapes[cell]?.barrier,
  })
}

// A line that steps down along the water's surface, and ends in an arrow to the ground.
fn spill_path(columns: [Column], width: F64) -> Text {
  steps = columns.map(column => "{column.x} {y_of(column.level) - 2.0} h {width}")
  fall = step * F64(columns.last()?.level else 0)
  "M {steps.join(" L ")} q 16 0 16 {fall} m -4 -5 l 4 5 l 4 -5"
}
