// Points and simple regions, in millimeters. x is the distance from the wall, and y is the distance
// below the shelf.

pub data Point { x: F64, y: F64 }

pub fn Point.distance_to(self, other: Point) -> F64 { length(other.x - @x, other.y - @y) }

pub fn Point.toward(self, other: Point, share: F64) -> Point {
  Point { x: @x + share * (other.x - @x), y: @y + share * (other.y - @y) }
}

fn length(x: F64, y: F64) -> F64 { (x * x + y * y).sqrt() }

// All the points within `radius` of a rectangle. That covers boxes, whose radius is 0, and discs,
// whose rectangle is one point.
pub data Region { low: Point, high: Point, radius: F64 }

pub fn box(x: F64, y: F64, width: F64, height: F64) -> Region {
  Region { low: Point { x, y }, high: Point { x: x + width, y: y + height }, radius: 0.0 }
}

pub fn disc(center: Point, radius: F64) -> Region { Region { low: center, high: center, radius } }

// The distance between two regions. It's negative if they overlap, and 0 if they only touch.
pub fn Region.gap_to(self, other: Region) -> F64 {
  x = max(@low.x - other.high.x, other.low.x - @high.x)
  y = max(@low.y - other.high.y, other.low.y - @high.y)
  between = if x > 0.0 and y > 0.0 { length(x, y) } else { max(x, y) }
  between - @radius - other.radius
}

// The distance to the region's edge, which is negative inside it.
pub fn Region.distance_to(self, point: Point) -> F64 { @gap_to(disc(point, 0.0)) }

// Whether some level line passes through both.
pub fn Region.is_level_with(self, other: Region) -> Bool {
  max(@low.y - other.high.y, other.low.y - @high.y) < @radius + other.radius
}

// Regions that are meant to touch may seem to overlap by a rounding error.
pub fn Region.overlaps(self, other: Region) -> Bool {
  @is_level_with(other) and @gap_to(other) < -1e-9
}

pub fn Region.covers(self, other: Region) -> Bool {
  [other.low.x, other.high.x].all(x => {
    [other.low.y, other.high.y].all(y => @distance_to(Point { x, y }) + other.radius <= 1e-9)
  })
}

// Of `count` places that are `spacing` apart from 0, returns a range that has all those within
// `reach` of the span from `low` to `high`, and one more on each side.
pub fn places_near(low: F64, high: F64, reach: F64, spacing: F64, count: Size) -> (Int, Int) {
  (
    ((low - reach) / spacing - 1.0).to_int_clamped(0, count),
    ((high + reach) / spacing + 3.0).to_int_clamped(0, count),
  )
}

expect places_near(10.0, 14.0, 1.0, 2.0, 100) == (3, 10)
expect places_near(-9.0, 500.0, 0.0, 2.0, 100) == (0, 100)
expect box(0.0, 0.0, 4.0, 2.0).distance_to(Point { x: 7.0, y: 6.0 }) == 5.0
expect box(0.0, 0.0, 4.0, 2.0).distance_to(Point { x: 2.0, y: 0.5 }) == -0.5
expect box(0.0, 0.0, 4.0, 2.0).gap_to(disc(Point { x: 2.0, y: 5.0 }, 1.0)) == 2.0
expect not box(0.0, 0.0, 1.0, 1.0).overlaps(box(1.0, 0.0, 1.0, 1.0))
expect box(0.0, 0.0, 4.0, 4.0).covers(disc(Point { x: 2.0, y: 2.0 }, 2.0))
expect not disc(Point { x: 2.0, y: 2.0 }, 2.5).covers(box(0.0, 0.0, 4.0, 4.0))
