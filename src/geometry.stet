// Positions and headings. One step is half a block.

// As on the screen, x grows to the east and y to the south.
pub data Spot { x: Int, y: Int }

pub type Side = left | right

pub fn Side.opposite(self) -> Side {
  if self is :left { :right } else { :left }
}

pub table Heading | dx: Int | dy: Int {
  north           | 0       | -1
  east            | 1       | 0
  south           | 0       | 1
  west            | -1      | 0
}

pub fn Heading.turned(self, side: Side) -> Heading {
  // On the map, right is a quarter turn clockwise and left a quarter turn the other way.
  claim if side is :right { result.dx == -@dy and result.dy == @dx }
  claim if side is :left { result.dx == @dy and result.dy == -@dx }

  match (self, side) {
    (:west, :right) | (:east, :left) => :north
    (:north, :right) | (:south, :left) => :east
    (:east, :right) | (:west, :left) => :south
    (:south, :right) | (:north, :left) => :west
  }
}

pub fn Spot.moved(self, heading: Heading, steps: Int = 1) -> Spot {
  Spot { x: @x + heading.dx * steps, y: @y + heading.dy * steps }
}

// Where someone stands, and which way they face.
pub data Pose { spot: Spot, heading: Heading }

pub fn Pose.ahead(self, steps: Int) -> Pose {
  claim result.heading == @heading
  claim result.spot.x - @spot.x == steps * @heading.dx
    and result.spot.y - @spot.y == steps * @heading.dy

  Pose { spot: @spot.moved(@heading, steps), heading: @heading }
}

pub fn Pose.turned(self, side: Side) -> Pose {
  // She faces what was on that side.
  claim result.spot == @spot and result.ahead(1).spot == @beside(side)

  Pose { spot: @spot, heading: @heading.turned(side) }
}

pub fn Pose.turned_around(self) -> Pose {
  claim result.spot == @spot
  claim result.heading.dx == -@heading.dx and result.heading.dy == -@heading.dy

  @turned(:right).turned(:right)
}

pub fn Pose.beside(self, side: Side) -> Spot {
  claim if side is :right {
    result.x == @spot.x - @heading.dy and result.y == @spot.y + @heading.dx
  }

  claim if side is :left {
    result.x == @spot.x + @heading.dy and result.y == @spot.y - @heading.dx
  }

  @spot.moved(@heading.turned(side))
}

// Where a spot is for someone: how many steps ahead of them, and how many to their right.
pub data Offset { ahead: Int, right: Int }

pub fn Offset.beside(ahead: Int, side: Side) -> Offset {
  Offset { ahead, right: if side is :right { 1 } else { -1 } }
}

pub fn Pose.offset_of(self, spot: Spot) -> Offset {
  claim spot.x == @spot.x + result.ahead * @heading.dx - result.right * @heading.dy
  claim spot.y == @spot.y + result.ahead * @heading.dy + result.right * @heading.dx

  (dx, dy) = (spot.x - @spot.x, spot.y - @spot.y)
  Offset { ahead: dx * @heading.dx + dy * @heading.dy, right: dy * @heading.dx - dx * @heading.dy }
}

test "someone who walks down the map has the west on their right" {
  pose = Pose { spot: Spot { x: 2, y: 1 }, heading: :south }
  expect pose.beside(:right) == Spot { x: 1, y: 1 }
  expect pose.beside(:left) == Spot { x: 3, y: 1 }
  expect pose.ahead(3).spot == Spot { x: 2, y: 4 }
  expect pose.turned_around().beside(:right) == Spot { x: 3, y: 1 }
}
