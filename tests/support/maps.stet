// Short ways to write a map's places and obstacles, for the tests and the scripts.
import flowmap { Destination, Label, Obstacle, Page, Point, point }

pub const usual_origin = point(0.0, 0.0)

pub fn to(x: F64, y: F64, amount: Int) -> Destination { Destination { at: point(x, y), amount } }

pub fn block(left: F64, bottom: F64, right: F64, top: F64) -> Obstacle {
  Obstacle.rectangle(point(left, bottom), point(right, top))
}

pub fn polygon(corners: [(F64, F64)]) -> Obstacle {
  Obstacle { outline: corners.map(((x, y)) => point(x, y)) }
}

pub fn island(center: Point) -> Obstacle {
  block(center.x - 25.0, center.y - 25.0, center.x + 25.0, center.y + 25.0)
}

// A wall along each side of a shape, so that there's no way round and no inside.
pub fn fence(shape: Obstacle) -> List<Obstacle> {
  corners = shape.outline
  List.filled_by(corners.size, i => Obstacle {
    outline: [corners[i], corners[(i + 1) % corners.size]],
  })
}

// Destinations that are 30 apart, in columns that start at x = 100.
pub fn lattice(columns: Size, rows: Size) -> List<Destination> {
  List.filled_by(columns * rows, i => {
    to(100.0 + 30.0 * F64(i / rows), 30.0 * F64(i % rows) - 15.0 * F64(rows), 10)
  })
}

pub const fan = [to(700.0, 150.0, 5), to(800.0, 0.0, 20), to(650.0, -120.0, 9), to(560.0, 30.0, 1)]

pub const usual = Label { width: 60.0, height: 12.0 }

pub fn pinned(x: F64, y: F64) -> Label { Label { ..usual, pinned_at: point(x, y) } }

pub fn page(left: F64, bottom: F64, right: F64, top: F64) -> Page {
  Page { corner: point(left, bottom), opposite: point(right, top) }
}
