// A map of the truck's move, and of how someone would have got to it and away from it.
import ../desk
import ../rules/legs { Movement }
import ../rules/places { Place }
import ../rules/whereabouts { Trail }
import ../words
import ./sketch { Point, frame_for, height, scale_start, width }

pub view RouteMap(movement: Movement, trail: Trail) {
  live visited: List<Place> = [trail.before?.place, trail.after?.place].filter_map(it => it)
  live featured = [movement.origin, movement.destination][..] + @visited
  live is_round_trip = movement.origin.name == movement.destination.name
  live ring_miles = if @is_round_trip { F64(movement.miles().units) / 10.0 } else { 0.0 }
  live frame = frame_for(@featured, ring_miles: @ring_miles)
  live start = @frame.point(movement.origin)
  live end = @frame.point(movement.destination)

  <svg
    class="map"
    viewBox="0 0 {width} {height}"
    role="img"
    aria-label="Map: {words.route(movement)}"
  >
    <marker
      id="arrow"
      viewBox="0 0 8 8"
      refX="12"
      refY="4"
      markerWidth="3.5"
      markerHeight="3.5"
      orient="auto"
    >
      <path d="M0 0 L8 4 L0 8 Z"/>
    </marker>
    if trail.before is some(fix) {
      <Line kind="to-truck" from={@frame.point(fix.place)} to={@start}/>
    }
    if trail.after is some(fix) {
      <Line kind="from-truck" from={@end} to={@frame.point(fix.place)}/>
    }
    if @is_round_trip {
      // Nothing says where a round trip went, so a ring shows how far it could have got.
      <circle
        class="reach"
        cx={@start.x}
        cy={@start.y}
        r={max(10.0, (@ring_miles / 2.0 * @frame.pixels_per_mile).round())}
      />
    } else {
      <Line kind="route" from={@start} to={@end}/>
    }
    for pin in @frame.pins(@featured + desk.company.places) {
      <g class="pin" class.featured={@featured.any(place => place.name == pin.name)}>
        <circle cx={pin.at.x} cy={pin.at.y} r="4"/>
        if pin.label is some(spot) { <text x={spot.x} y={spot.y}>{pin.name}</text> }
      </g>
    }
    <g class="scale" transform="translate({scale_start.x} {scale_start.y})">
      <path d="M0 -3 V0 H{@frame.scale_pixels()} V-3"/>
      <text y="-6">"{@frame.scale_miles()} mi"</text>
    </g>
  </svg>
}

view Line(kind: Literal, from: Point, to: Point) {
  if from != to {
    <line class={kind} x1={from.x} y1={from.y} x2={to.x} y2={to.y}/>
  }
}
