import gluedgrids { BoxFace, Direction, Edge, Pose, Shape }
import ./helpers { Plan, Scale, all_poses, pose_on, walk_slowly }

test "a walk ends where single steps do, on any shape" (plan: Plan, steps: i8) {
  shape = plan.shape()
  for from in all_poses(shape) {
    expect shape.walk(from, steps) == walk_slowly(shape, from, steps)
  }
}

test "a walk over the top of a cube comes down the back" {
  from = Pose(BoxFace.front.number, 1, 0, :north)
  expect Shape.cube(4).walk(from, 5) == Pose(BoxFace.back.number, 2, 0, :south)
  expect Shape.cube(4).walk(from, 16) == from
}

test "the longest walks skip their laps" {
  tube = Shape.tube(10, 1)
  expect tube.walk(Pose(0, 0, 0, :east), Int.max_value()) == Pose(0, 7, 0, :east)
  expect tube.walk(Pose(0, 0, 0, :east), Int.min_value()) == Pose(0, 2, 0, :east)
}

test "the largest face can be walked around" {
  last = Int.max_value() - 1
  torus = Shape.torus(Int.max_value(), Int.max_value())
  expect torus.walk(Pose(0, last, last, :south), Int.max_value()) == Pose(0, last, last, :south)
  expect torus.walk(Pose(0, 0, 0, :east), Int.min_value()) == Pose(0, last, 0, :east)
}

test "a line stops at an open edge" {
  expect Shape.tube(5, 3).line(Pose(0, 2, 1, :south)).list()
    == [Pose(0, 2, 1, :south), Pose(0, 2, 2, :south)]
}

test "a line on a twisted band takes two laps to close, even along the middle" {
  band = Shape.twisted_band(2, 3)
  expect band.line(Pose(0, 0, 0, :east)).map(pose => pose.cell.y) == [0, 0, 2, 2]
  expect band.line(Pose(0, 0, 1, :east)).map(pose => pose.is_mirrored) == [false, false, true, true]
}

test "a line on a cone crosses itself and goes on" {
  var cone = Shape.sheet(2, 2)
  cone.glue(Edge(0, :north), Edge(0, :west))
  expect cone.line(Pose(0, 1, 1, :north)).list()
    == [Pose(0, 1, 1, :north), Pose(0, 1, 0, :north), Pose(0, 0, 1, :east), Pose(0, 1, 1, :east)]
}

test "a line has each step once, until it closes or falls off" (plan: Plan) {
  shape = plan.shape()
  for from in all_poses(shape) {
    line = shape.line(from).list()
    expect Set.of(line).size == line.size
    for steps, pose in line { expect shape.walk(from, steps) == pose }
    beyond = shape.walk(from, line.size)
    expect beyond is none or beyond == from
  }
}

test "a line on large faces is what single steps find" (plan: Plan, scale: Scale, pick: Pose) {
  shape = plan.shape(scale)
  from = pose_on(shape, pick)
  var expected: List<Pose> = [from], pose = from
  while shape.step(pose) is some(next) and next != from {
    expected.push(next)
    pose = next
  }

  expect shape.line(from).list() == expected
}

test "a line goes all the way around a large cube" {
  from = Pose(BoxFace.front.number, 700, 300, each(Direction.all))
  expect Shape.cube(1000).line(from).count() == 4000
}

test "a line runs to the far edge of the largest face" {
  last = Int.max_value() - 1
  sheet = Shape.sheet(Int.max_value(), Int.max_value())
  expect sheet.line(Pose(0, last - 2, last, :east)).map(pose => pose.cell.x)
    == [last - 2, last - 1, last]
}
