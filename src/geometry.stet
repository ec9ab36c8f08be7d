// Points on the ground and the straight lines between them, with nothing lost to rounding.
import big { Integer }

// These ranges are far beyond any real map. They keep sums and squares from overflowing.
pub type Metres = Int where 0 <= it <= 1_000_000_000
pub type Length = Int where 1 <= it <= 1_000_000_000
pub type Coordinate = Int where -100_000_000 <= it <= 100_000_000

pub data Point { x: Coordinate, y: Coordinate }

// A point that needn't be at whole metres. Its coordinates are `x / parts` and `y / parts`.
pub data ExactPoint { x: Int, y: Int, parts: Length }

// Whether a right triangle with these two sides has a hypotenuse of at most `limit`.
pub spec fn hypotenuse_fits(across: Int, along: Int, limit: Int) -> Bool {
  across * across + along * along <= limit * limit
}

// The straight line, rounded up to a whole metre.
pub fn Point.metres_to(self, other: Point) -> Int {
  claim hypotenuse_fits(other.x - @x, other.y - @y, result)
  claim result == 0 or not hypotenuse_fits(other.x - @x, other.y - @y, result - 1)

  (across, along) = (other.x - @x, other.y - @y)
  squared = across * across + along * along
  root = squared.isqrt()
  if root * root < squared { root + 1 } else { root }
}

// Whether the straight line between two points is at most so long.
pub fn line_is_at_most(metres: Metres, first: ExactPoint, second: ExactPoint) -> Bool {
  hypotenuse_is_at_most(
    i128(first.x) * second.parts - i128(second.x) * first.parts,
    i128(first.y) * second.parts - i128(second.y) * first.parts,
    i128(metres) * first.parts * second.parts,
  )
}

fn hypotenuse_is_at_most(across: i128, along: i128, limit: i128) -> Bool {
  proved require limit >= 0

  claim result == hypotenuse_fits(across, along, limit)

  if across.abs() > limit or along.abs() > limit { return false }
  if limit <= 1 << 62 { return across * across + along * along <= limit * limit }

  // On roads of many kilometres, the squares may not fit in an i128.
  square(across).add(square(along)).compare(square(limit)) <= 0
}

fn square(number: i128) -> Integer {
  wide = Integer.from_i128(number)
  wide.mul(wide)
}
