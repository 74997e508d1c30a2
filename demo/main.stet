// Prints an SVG map of where a port's grain goes.
import flowmap {
  Destination, FlowMap, Label, LabeledMap, Labeling, Obstacle, Page, PlacedLabel, Point, point,
}
import markup

data Market { name: Str, x: F64, y: F64, kilotonnes: Int }

const port = point(70.0, 330.0)

const markets = [
  Market { name: "Aldwick", x: 330.0, y: 70.0, kilotonnes: 90 },
  Market { name: "Brevik", x: 560.0, y: 60.0, kilotonnes: 140 },
  Market { name: "Corran", x: 800.0, y: 80.0, kilotonnes: 210 },
  Market { name: "Dunmore", x: 850.0, y: 180.0, kilotonnes: 12 },
  Market { name: "Eskel", x: 860.0, y: 300.0, kilotonnes: 380 },
  Market { name: "Farrow", x: 690.0, y: 250.0, kilotonnes: 60 },
  Market { name: "Galt", x: 840.0, y: 440.0, kilotonnes: 160 },
  Market { name: "Hythe", x: 760.0, y: 560.0, kilotonnes: 110 },
  Market { name: "Ivel", x: 520.0, y: 570.0, kilotonnes: 25 },
  Market { name: "Jura", x: 300.0, y: 540.0, kilotonnes: 130 },
]

const long_island = [
  (250.0, 190.0),
  (330.0, 150.0),
  (440.0, 170.0),
  (520.0, 230.0),
  (500.0, 290.0),
  (420.0, 260.0),
  (370.0, 320.0),
  (290.0, 290.0),
]

const islands = [
  Obstacle { outline: long_island.map(((x, y)) => point(x, y)) },
  Obstacle.circle(point(610.0, 440.0), 48.0),
]

const legend = Obstacle.rectangle(point(14.0, 600.0), point(560.0, 628.0))
const page = Page { corner: point(0.0, 0.0), opposite: point(1000.0, 640.0) }

fn Market.caption(self) -> Text { "{@name} {@kilotonnes}" }

// A real program would measure its text. This is enough for most 14-pixel sans-serif fonts.
fn Market.label(self) -> Label {
  Label { width: 8.0 * F64(@caption().size) + 4.0, height: 18.0 }
}

fn exports() -> LabeledMap {
  destinations =
    markets.map(market => Destination { at: point(market.x, market.y), amount: market.kilotonnes })

  labeling = Labeling {
    labels: markets.map(market => market.label()),
    barring_obstacles: [islands.size],
    page,
  }

  flowmap.layout_with_labels(port, destinations, islands[..] + [legend], labeling, max_width: 36.0)
}

fn polygon_path(corners: [Point]) -> Text {
  pairs = corners.map(corner => "{corner.x.to_fixed(2)},{corner.y.to_fixed(2)}")
  "M{pairs.join(" ")}Z"
}

// One path for many bands leaves no hairlines at the forks, as separate ones would.
fn bands_path(map: FlowMap, is_widened: Bool) -> Text {
  bands = map.bands.filter(band => band.is_widened == is_widened)
  bands.map(band => polygon_path(band.outline)).join("")
}

fn label_text(market: Market, label: PlacedLabel) -> Html {
  at = label.center()
  "<text x='{at.x.round()}' y='{at.y.round() + 5.0}' text-anchor='middle'>{market.caption()}</text>"
}

fn picture(labeled: LabeledMap) -> Html {
  map = labeled.map
  var labels = List<Html>(), leaders = ""
  for i, entry in labeled.labels {
    label = entry else continue
    labels.push(label_text(markets[i], label))
    if label.leader is some(leader) { leaders.add(polygon_path([leader.from, leader.to])) }
  }

  """
    <svg xmlns="http://www.w3.org/2000/svg" viewBox="0 0 1000 640" font-family="sans-serif" font-size="14">
    <rect width="1000" height="640" fill="#eef5f9"/>
    <path d="{islands.map(island => polygon_path(island.outline)).join("")}" fill="#c5d3b4"/>
    <path d="{bands_path(map, true)}" fill="#e9a178"/>
    <path d="{bands_path(map, false)}" fill="#c2491d"/>
    <circle cx="{port.x}" cy="{port.y}" r="{0.7 * map.scale.max_width}" fill="#59250f"/>
    <path d="{leaders}" stroke="#333"/>
    {labels}
    <rect x="20" y="606" width="40" height="{map.scale.true_width(500)}" fill="#c2491d"/>
    <text x="68" y="618">500 kilotonnes. Pale arrows are drawn wider than their amounts.</text>
    </svg>
    """
}

fn main() {
  labeled = exports()
  for overlap in labeled.map.overlaps { Log.line("band {overlap.band} lies on {overlap.other}") }
  for clash in labeled.clashes { Log.line("label {clash.label} clashes: {clash.other}") }

  Console.print(picture(labeled).xml())
}
