// A sketch map of the parks, with the truck and the way to its best stop.
import ../../share/thirst_rule { Level }
import ../../share/units { Position, yard }
import ../../src/advice { Advice }
import ../../src/summary { ParkSummary }
import ./levels { Legend }

// The size of the picture, and of the middle part that places may fall in.
const width = 480
const height = 360
const inner_width = 360
const inner_height = 240

// Fits some positions into the picture, at the same scale both ways. It's in tenths of a kilometer.
data Frame { middle_east: Int, middle_north: Int, across: Int }

fn Frame.around(places: [Position]) -> Frame {
  (west, east) = extent(places.map(it => it.east.units))
  (south, north) = extent(places.map(it => it.north.units))
  across = max(east - west, (north - south) * inner_width / inner_height)
  Frame {
    middle_east: (west + east) / 2,
    middle_north: (south + north) / 2,
    across: max(across, 10),
  }
}

// The yard is at 0, and is always on the map.
fn extent(values: [Int]) -> (Int, Int) {
  (min(0, values.min() else 0), max(0, values.max() else 0))
}

fn Frame.x(self, place: Position) -> Int {
  width / 2 + (place.east.units - @middle_east) * inner_width / @across
}

fn Frame.y(self, place: Position) -> Int {
  height / 2 - (place.north.units - @middle_north) * inner_width / @across
}

pub view ParkMap(parks: List<ParkSummary>, advised: Advice) {
  live frame = Frame.around(parks.map(park => park.position))
  live greatest = max(1, parks.map(park => park.shortfall.liters).max() else 0)
  live best = parks.first_where(park => park.id == advised.stops.first()?.park_id)
  live x = @frame.x(advised.position)
  live y = @frame.y(advised.position)

  <figure class="map">
    <svg viewBox="0 0 {width} {height}" role="img" aria-label="A map of the parks">
      <text x="22" y="24" class="faint">"N ↑"</text>
      if @best is some(best) {
        <line
          class="route"
          x1={@x}
          y1={@y}
          x2={@frame.x(best.position)}
          y2={@frame.y(best.position)}
        />
      }
      <g transform="translate({@frame.x(yard)} {@frame.y(yard)})">
        <rect x="-5" y="-5" width="10" height="10" class="faint"/>
        <text y="20" class="faint">"Yard"</text>
      </g>
      for park in parks {
        <ParkCircle park={park} frame={@frame} greatest={@greatest}/>
      }
      <g class="pin" transform="translate({@x} {@y})">
        <path d="M0 -9 L-9 -25 A10.5 10.5 0 1 1 9 -25 Z"/>
        <circle cy="-30" r="4"/>
      </g>
    </svg>
    <figcaption>
      <Legend/>
      <p class="footnote">
        "The pin is where the truck starts from. Each park shows its shortfall in tankloads, in the color of its thirstiest tree."
      </p>
    </figcaption>
  </figure>
}

view ParkCircle(park: ParkSummary, frame: Frame, greatest: Int) {
  live radius = 15 + 15 * park.shortfall.liters / greatest
  live worst = park.stretches.first()?.condition.level else Level.fine

  <g
    class="place {@worst.name}"
    transform="translate({frame.x(park.position)} {frame.y(park.position)})"
  >
    <circle r={@radius}/>
    <text y="4" class="figure">"{park.shortfall.tankloads}"</text>
    <text y={@radius + 15}>{park.name}</text>
  </g>
}
