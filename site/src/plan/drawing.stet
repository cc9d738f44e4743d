// Draws one floor, with its walls and its two centers. The editor and the report both use these
// parts, each inside an <svg> of its own.
import ../rules/assessment
import ../rules/coefficients { balance_limit }
import ../rules/house { House }
import ../rules/survey { Survey }
import ../rules/wall { Axis, Level, Stage, Wall }
import ../words
import ./contour
import ./frame { Frame, Spot }
import ./label { Label }
import ./names
import ./ruler { Mark }

// What lies under the walls: the floor, its grid and rulers, and the other floor's outline.
pub view Floor(house: House, level: Level) {
  live own = Frame(house, level)
  live ground = Frame(house, :ground)

  <Shape frame={@own} class="floor"/>
  <g class="grid">
    for east in frame.grid_lines(@own.outline.width) {
      for (from, to) in contour.stretches(@own.outline, :y, east) key from {
        <line x1={@own.x(east)} x2={@own.x(east)} y1={@own.y(from)} y2={@own.y(to)}/>
      }
    }
    for north in frame.grid_lines(@own.outline.depth) {
      for (from, to) in contour.stretches(@own.outline, :x, north) key from {
        <line x1={@own.x(from)} x2={@own.x(to)} y1={@own.y(north)} y2={@own.y(north)}/>
      }
    }
  </g>
  for i, cut in @own.outline.cut_outs key i {
    <Name label={names.of_cut_out(@own, i, cut)} class="cut-out"/>
  }
  if house.has(:upper) {
    <Shape
      frame={if level == :upper { @ground } else { Frame(house, :upper) }}
      class="other-floor"
    />
  }
  <g class="ruler">
    <Ruler marks={ruler.along_the_south(@own, @ground)}/>
    <Ruler marks={ruler.up_the_west(@own, @ground)}/>
  </g>
  <g class="compass" transform="translate(732 44)">
    <path d="M0 -14 L8 12 L0 6 L-8 12 Z"/>
    <text y="-25" text-anchor="middle">"N"</text>
  </g>
}

view Ruler(marks: List<Mark>) {
  for mark in marks {
    <line x1={mark.tick.x1} x2={mark.tick.x2} y1={mark.tick.y1} y2={mark.tick.y2}/>
    <Name label={mark.figure}/>
  }
}

pub view Shape(frame: Frame, ...polygon) {
  points = contour.corners(frame.outline).map(((east, north)) => "{frame.x(east)},{frame.y(north)}")

  <polygon points={points.join(" ")} .../>
}

view Name(label: Label, ...text) {
  <text x={label.x} y={label.y} text-anchor={label.anchor.name} ...>{label.text}</text>
}

pub table Look | label: Str {
  kept         | "Existing"
  unseen       | "Not inspected"
  repaired     | "Repaired"
  rebuilt      | "Replaced or new"
  removed      | "Demolished"
}

pub fn look_of(wall: Wall, stage: Stage) -> Look {
  claim (result == :unseen) == wall.is_uninspected(stage)

  if wall.is_uninspected(stage) { return :unseen }
  if stage == :before { return :kept }
  match wall.origin {
    :existing(_, :keep) => :kept
    :existing(_, :repair) => :repaired
    :existing(_, :remove) => :removed
    :existing(_, :replace(_)) | :added(_) => :rebuilt
  }
}

// A wall is drawn thicker the more strength it has in each meter.
pub view WallMark(frame: Frame, wall: Wall, name: Label, stage: Stage, ...g) {
  at = frame.segment(wall.place)
  thickness = 4 + Int(wall.strength(stage)) / wall.place.length

  <g class="wall" data-wall={wall.number} data-look={look_of(wall, stage)} ...>
    <line class="halo" x1={at.x1} y1={at.y1} x2={at.x2} y2={at.y2}/>
    <line class="body" x1={at.x1} y1={at.y1} x2={at.x2} y2={at.y2} stroke-width={thickness}/>
    <Name label={name}/>
  </g>
}

// The walls that begin just where another ends, as the second piece of a split wall does.
fn joined_on(walls: [Wall]) -> List<Wall> {
  ends = Set.of(walls.map(wall => (wall.place.axis, wall.place.line, wall.place.end())))
  walls.filter(wall => ends.has((wall.place.axis, wall.place.line, Int(wall.place.start))))
}

// These go on top of a floor's walls, so that a wall that crosses a join doesn't hide it.
pub view Joins(frame: Frame, walls: List<Wall>) {
  for wall in joined_on(walls) {
    at = frame.segment(wall.place)
    <JoinMark transform="translate({at.x1} {at.y1}) rotate({if wall.place.axis == :x { 0 } else { 90 }})"/>
  }
}

view JoinMark(...rect) {<rect class="join" x="-3" y="-11" width="6" height="22" .../>}

// The walls that run under a diamond that's drawn at `spot`.
fn walls_near(frame: Frame, walls: [Wall], spot: Spot) -> List<Wall> {
  reach = frame.length(17.0)
  walls.filter(wall => {
    (at, along) = (wall.place, spot.along(wall.place.axis))
    (at.line - spot.along(at.axis.other())).abs() <= reach
      and at.start - reach <= along <= at.end() + reach
  })
}

// Where one direction has far fewer walls than the other, the zone would run off the floor.
fn zone_edges(weight_at: Int, radius: Int, side: Int) -> (Int, Int) {
  reach = radius * balance_limit / 1000
  (max(weight_at - reach, 0), min(weight_at + reach, side))
}

// The floor is balanced while its center of stiffness is inside the box round its center of weight.
// The east–west walls decide how far north that center is, and the north–south walls how far east.
pub view Centers(frame: Frame, survey: Survey, level: Level, stage: Stage) {
  live along_x = assessment.check(survey, level, :x, stage)
  live along_y = assessment.check(survey, level, :y, stage)
  live balances = Axis.all.map(axis => assessment.judge_balance(survey, level, axis, stage))

  weight = @along_x.load.center
  (x, y) = (frame.x(weight.x), frame.y(weight.y))

  <g
    class="centers"
    class.over={@balances.has(:failing)}
    class.unconfirmed={@balances.has(:unconfirmed)}
  >
    if @along_x.center is some(north) and @along_y.center is some(east) {
      (west_edge, east_edge) = zone_edges(weight.x, east.radius, frame.outline.width)
      (south_edge, north_edge) = zone_edges(weight.y, north.radius, frame.outline.depth)
      <rect
        class="zone"
        x={frame.x(west_edge)}
        y={frame.y(north_edge)}
        width={frame.span(east_edge - west_edge)}
        height={frame.span(north_edge - south_edge)}
      />
      <line class="offset" x1={x} y1={y} x2={frame.x(east.at)} y2={frame.y(north.at)}/>
      <StiffnessMark transform="translate({frame.x(east.at)} {frame.y(north.at)})"/>
      // The diamond would hide a join that's under it, so that one is drawn again.
      <Joins
        frame={frame}
        walls={walls_near(frame, survey.walls_on(level, stage), Spot {
          east: east.at,
          north: north.at,
        })}
      />
    }
    <WeightMark transform="translate({x} {y})"/>
  </g>
}

view WeightMark(...g) {
  <g class="weight" ...>
    <circle r="7"/>
    <path d="M0 0 V-7 A7 7 0 0 1 7 0 Z M0 0 V7 A7 7 0 0 1 -7 0 Z"/>
  </g>
}

// It's large enough to show all round the center of weight, which is drawn on top of it.
view StiffnessMark(...g) {<g class="stiffness" ...><path d="M0 -17 L17 0 L0 17 L-17 0 Z"/></g>}

pub view Legend(stage: Stage, has_two_floors: Bool) {
  <ul class="legend" aria-label="Legend">
    <li><svg viewBox="-12 -12 24 24" aria-hidden="true"><WeightMark/></svg>"Center of weight"</li>
    <li>
      <svg viewBox="-18 -18 36 36" aria-hidden="true"><StiffnessMark/></svg>"Center of stiffness"
    </li>
    <li>
      <svg viewBox="-12 -12 24 24" aria-hidden="true">
        <rect class="zone" x="-10" y="-10" width="20" height="20"/>
      </svg>
      "Balanced zone"
    </li>
    if has_two_floors {
      <li>
        <svg viewBox="-12 -12 24 24" aria-hidden="true">
          <line class="other-floor" x1="-12" x2="12"/>
        </svg>
        "Other floor"
      </li>
    }
    for look in Look.all if stage == :after or look is :kept | :unseen {
      <li>
        <svg viewBox="-12 -12 24 24" aria-hidden="true" class="wall" data-look={look}>
          <line class="body" x1="-12" x2="12" stroke-width="7"/>
        </svg>
        {look.label}
      </li>
    }
    <li><svg viewBox="-12 -12 24 24" aria-hidden="true"><JoinMark/></svg>"Join"</li>
  </ul>
}

// A plan to look at and not to edit.
pub view Plan(survey: Survey, level: Level, stage: Stage) {
  live own = Frame(survey.house, level)
  live walls = survey.walls_on(level, stage)
  live named = names.of_walls(survey.house, level, @walls)

  <svg
    class="plan"
    viewBox="0 0 {frame.width} {frame.height}"
    role="img"
    aria-label="{words.floor(level)} {stage.name} the work"
  >
    <Floor house={survey.house} level={level}/>
    for it in @named key it.wall.number {
      <WallMark frame={@own} wall={it.wall} name={it.name} stage={stage}/>
    }
    <Joins frame={@own} walls={@walls}/>
    <Centers frame={@own} survey={survey} level={level} stage={stage}/>
  </svg>
}
