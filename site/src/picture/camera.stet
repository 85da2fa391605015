import ../plans/geometry { Area, Point }

// How a plan is held up to the eye.
pub data Pose { pivot: Point, degrees: F64 }

// Where a point of the plan falls in the plane of the picture, still in meters.
pub fn Pose.flatten(self, point: Point) -> Point { (point - @pivot).turned(@degrees.to_radians()) }

// Takes points of a plan to pixels.
pub data Camera { pose: Pose, origin: Point, scale: F64 }

// Fits a part of the picture's plane into the middle of a canvas.
pub fn Camera.new(pose: Pose, frame: Area, canvas: Area) -> Camera {
  scale = min(canvas.width() / frame.width(), canvas.depth() / frame.depth())
  Camera { pose, origin: canvas.center() - frame.center() * scale, scale }
}

pub fn Camera.pixel(self, point: Point) -> Point { @origin + @pose.flatten(point) * @scale }

test "the frame is centered, and as large as the canvas's tighter side allows" {
  camera =
    Camera(Pose { pivot: Point(1, 1), degrees: 90 }, Area(-2, -2, 4, 4), Area(0, 0, 600, 400))
  expect camera.pixel(Point(1, 1)) == Point(300, 200)
  expect camera.pixel(Point(3, 1)).distance_to(Point(300, 400)) < 0.001
}
