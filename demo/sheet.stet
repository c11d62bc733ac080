// Draws stills of a flock side by side, as an SVG.

import markup
import starlings { Bird, Flock, Point, Settings }

const columns = 3
const gap: F32 = 20.0

pub type Sheet { stills: List<Html> }

pub fn Sheet.new() -> Sheet { Sheet { stills: [] } }

pub fn Sheet.add_still(edit self, flock: Flock, dancers: [Point]) {
  Settings { width, height, berth, .. } = flock.settings
  left = F32(@stills.size % columns) * (width + gap)
  top = F32(@stills.size / columns) * (height + gap)
  wings = flock.birds.map(chevron).join("")
  marks = dancers.map(dancer => mark(dancer, 0.6 * berth))
  @stills.push("""
    <g transform="translate({left} {top})">
    <rect width="{width}" height="{height}" fill="#f4dcc0"/>{marks}
    <path d="{wings}" fill="none" stroke="#1c1a2e" stroke-width="2.5"/>
    </g>
    """)
}

pub fn Sheet.svg(self, settings: Settings) -> Html {
  width = F32(columns) * (settings.width + gap) - gap
  height = F32(@stills.size.ceil_div(columns)) * (settings.height + gap) - gap
  """
    <svg xmlns="http://www.w3.org/2000/svg" viewBox="0 0 {width} {height}">{@stills}</svg>
    """
}

fn mark(dancer: Point, radius: F32) -> Html {
  """
    <circle cx="{dancer.x}" cy="{dancer.y}" r="{radius}" fill="#c8553d"/>
    """
}

// A bird is a V that points along its heading.
fn chevron(bird: Bird) -> Text {
  forward = Point { x: bird.heading().cos(), y: bird.heading().sin() }
  tail = bird.position - forward * 7.0
  wing = forward.perpendicular() * 4.0
  "M{pair(tail + wing)} {pair(bird.position)} {pair(tail - wing)}"
}

fn pair(point: Point) -> Text { "{point.x.to_fixed(1)},{point.y.to_fixed(1)}" }
