// Enlarged pictures of a group.
import ./camera { Camera }
import ./close_up { Spot }
import ./partition { Part }
import ./session
import ./sky
import ./source { Side }
import ./statistics
import ./viewing
import ./wording

const width = 380.0
const height = 220.0
const thumbnail_size = 44.0
const most_spots = 300

// More marks than this are drawn as a heap, more lightly, or they'd hide each other and the
// catalog.
const most_bold_marks = 4

// `galaxies` says which members to join. With `shows_shift`, each mark has a trail back to where
// it was recorded.
pub view CloseUp(members: Part, galaxies: List<Part>, shows_shift: Bool) {
  live sources = session.field.sources
  live trailed = if shows_shift { session.survey.marks_in(members) } else { [] }
  live framed =
    members.map(id => viewing.points[id]) + @trailed.map(id => viewing.recorded_points[id])
  live margin = 2.5 + 2.0 * sky.in_arcseconds(members.map(id => @sources[id].sigma).max() else 0)
  live lens = Camera.around(@framed, @margin, width, height)
  live spots = spots_of(members, @lens)
  live neighbors = spots_of(neighbors_of(members, @lens), @lens)
  live mark_count = @spots.count(it => it.side == :mark)
  live strength = min(3.0 / F64(@mark_count).sqrt(), 1.0)
  live sides = viewing.layers.sides()
  live bar_seconds = camera.round_length(70.0 / @lens.scale)

  <svg
    class="close-up"
    class.crowd={@mark_count > most_bold_marks}
    viewBox="0 0 {width} {height}"
    role="img"
    aria-label="A close-up of the group"
  >
    <g class="neighbors"><Glows spots={@neighbors.filter(it => @sides.has(it.side))}/></g>
    <Glows spots={@spots.filter(it => @sides.has(it.side))}/>
    for id in @trailed {
      (from, to) = (@lens.pixel(viewing.recorded_points[id]), @lens.pixel(viewing.points[id]))
      <line class="trail" stroke-opacity={@strength} x1={from.x} y1={from.y} x2={to.x} y2={to.y}/>
    }
    for place, bond in close_up.bonds(galaxies, viewing.points, @lens) key place {
      <line
        class="bond"
        stroke-opacity={@strength}
        x1={bond.from.x}
        y1={bond.from.y}
        x2={bond.to.x}
        y2={bond.to.y}
      />
    }
    for spot in @spots {
      if @sides.has(spot.side) {
        <circle
          class="error {spot.side.name}"
          stroke-opacity={if spot.side == :mark { @strength } else { 1.0 }}
          cx={spot.at.x}
          cy={spot.at.y}
          r={spot.error}
        />
      }
    }
    for label in close_up.labels(@spots, galaxies, session.survey, @lens) {
      if @sides.has(label.side) {
        (from, to) = (label.leader.from, label.leader.to)
        <line class="leader {label.side.name}" x1={from.x} y1={from.y} x2={to.x} y2={to.y}/>
        <text class="name {label.side.name}" x={label.at.x} y={label.at.y}>{label.text}</text>
      }
    }
    <rect
      class="scale"
      x="10"
      y={height - 12.0}
      width={F64(@bar_seconds) * @lens.scale}
      height="1.5"
    />
    <text class="scale" x="10" y={height - 18.0}>{wording.round_angle(@bar_seconds)}</text>
    <text class="scale key" x={width - 10.0} y={height - 10.0}>"Rings are 1σ"</text>
  </svg>
}

pub view Thumbnail(members: Part) {
  live lens =
    Camera.around(members.map(id => viewing.points[id]), 4.0, thumbnail_size, thumbnail_size)

  <svg class="thumbnail" viewBox="0 0 {thumbnail_size} {thumbnail_size}" aria-hidden="true">
    <Glows spots={spots_of(members, @lens)}/>
  </svg>
}

view Glows(spots: List<Spot>) {
  marks = spots.filter(it => it.side == :mark)

  <g class.heap={marks.size > most_bold_marks or (marks.size > 1 and session.has_volunteers)}>
    for spot in marks { <Glow spot={spot}/> }
  </g>
  for spot in spots.filter(it => it.side != :mark) { <Glow spot={spot}/> }
}

view Glow(spot: Spot) {
  <circle class="glow {spot.side.name}" cx={spot.at.x} cy={spot.at.y} r={1.6 * spot.extent}/>
}

// Every glow on the page is filled from here, so this is drawn once.
pub view GlowGradients() {
  <svg class="gradients" aria-hidden="true">
    for side in Side.all {
      <radialGradient id="glow-{side.name}" class={side.name}>
        <stop offset="0" stop-opacity="0.85"/>
        <stop offset="0.35" stop-opacity="0.32"/>
        <stop offset="0.7" stop-opacity="0.07"/>
        <stop offset="1" stop-opacity="0"/>
      </radialGradient>
    }
  </svg>
}

fn spots_of(ids: [Size], lens: Camera) -> List<Spot> {
  shown = statistics.spread(session.survey.marks_in(ids), most_spots)
    + statistics.spread(session.survey.references_in(ids), most_spots)
  shown.map(id => close_up.spot(id, session.field.sources[id], viewing.points[id], lens))
}

fn neighbors_of(members: Part, lens: Camera) -> List<Size> {
  own = Set.of(members)
  var found = List<Size>()
  for id, point in viewing.points {
    if lens.shows(lens.pixel(point), margin: 20.0) and not own.has(id) { found.push(id) }
  }

  found
}
