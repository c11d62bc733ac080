// Draws stills of a flock side by side, as an SVG.

import markup
import starlings { Bird, Flock, Point, Settings }

const columns = 3
const gap: F32 = 20.0
const free_color = "#1c1a2e"
const cue_colors: List<Text> = ["#a3195b", "#0b7a5a", "#1d55c4"]

pub type Sheet { stills: List<Html> }

pub fn Sheet.new() -> Sheet { Sheet { stills: [] } }

pub fn Sheet.add_still(edit self, flock: Flock, dancers: [Point]) {
  Settings { width, height, berth, .. } = flock.settings
  left = F32(@stills.size % columns) * (width + gap)
  top = F32(@stills.size / columns) * (height + gap)
  teams = List<Size>.filled_by(flock.birds.size, i => i).group_by(i => flock.cue_of(i))
  wings = teams.map((cue, team) => team_path(cue, team.map(i => flock.birds[i])))
  marks = dancers.map(dancer => mark(dancer, 0.6 * berth))
  @stills.push("""
    <g transform="translate({left} {top})">
    <rect width="{width}" height="{height}" fill="#f4dcc0"/>{marks}
    {wings}
    </g>
    """)
}

pub fn Sheet.svg(self, settings: Settings) -> Html {
  width = F32(columns) * (settings.width + gap) - gap
  height = F32(@stills.size.ceil_div(columns)) * (settings.height + gap) - gap
  """
    <svg xmlns="http://www.w3.org/2000/svg" viewBox="0 0 {width} {height}">{@stills}</svg>
    """
}

fn mark(dancer: Point, radius: F32) -> Html {
  """
    <circle cx="{dancer.x}" cy="{dancer.y}" r="{radius}" fill="#c8553d"/>
    """
}

fn team_path(cue: Int?, birds: [Bird]) -> Html {
  color = if cue is some(number) {
    cue_colors[number.floor_mod(cue_colors.size)][..]
  } else {
    free_color
  }

  """
    <path d="{birds.map(chevron).join("")}" fill="none" stroke="{color}" stroke-width="2.5"/>
    """
}

// A bird is a V that points along its heading.
fn chevron(bird: Bird) -> Text {
  forward = Point { x: bird.heading().cos(), y: bird.heading().sin() }
  tail = bird.position - forward * 7.0
  wing = forward.perpendicular() * 4.0
  "M{pair(tail + wing)} {pair(bird.position)} {pair(tail - wing)}"
}

fn pair(point: Point) -> Text { "{point.x.to_fixed(1)},{point.y.to_fixed(1)}" }
