import ../model/solid { depth_scale, height_scale }
import ../plans/geometry { Area, Point }
import ./easing { mix }

// How a plan is held up to the eye. As `tilt` goes from 0 to 1 the plan leans away, and as `rise`
// does, things get their height.
pub data Pose { pivot: Point, degrees: F64, tilt: F64 = 0.0, rise: F64 = 0.0 }

// Where a point of the plan falls in the plane of the picture, still in meters.
pub fn Pose.flatten(self, point: Point) -> Point {
  turned = (point - @pivot).turned(@degrees.to_radians())
  Point(turned.x, turned.y * mix(1.0, depth_scale, @tilt) - point.z * height_scale * @rise)
}

// Takes points of a plan to pixels.
pub data Camera { pose: Pose, origin: Point, scale: F64 }

// Fits a part of the picture's plane into the middle of a canvas.
pub fn Camera.new(pose: Pose, frame: Area, canvas: Area) -> Camera {
  scale = min(canvas.width() / frame.width(), canvas.depth() / frame.depth())
  Camera { pose, origin: canvas.center() - frame.center() * scale, scale }
}

pub fn Camera.pixel(self, point: Point) -> Point { @origin + @pose.flatten(point) * @scale }

// On a small screen, a name would hide the thing that it names.
pub fn Camera.has_room_for_names(self) -> Bool { @scale > 26.0 }

// The size is a whole number, since a browser is slow to draw text at a size that it hasn't seen.
pub fn Camera.font_size(self) -> Int { (@scale * 0.28).to_int_clamped(11, 17) }

pub fn Camera.font(self) -> Text { "italic {@font_size()}px Georgia, serif" }

test "the frame is centered, and as large as the canvas's tighter side allows" {
  camera =
    Camera(Pose { pivot: Point(1, 1), degrees: 90 }, Area(-2, -2, 4, 4), Area(0, 0, 600, 400))
  expect camera.pixel(Point(1, 1)) == Point(300, 200)
  expect camera.pixel(Point(3, 1)).distance_to(Point(300, 400)) < 0.001
}
