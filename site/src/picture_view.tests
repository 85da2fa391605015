import test_tabs { BrowserTab, TestColor, css, wait }
import ./helpers/albums { earning_all, store_found, store_had }
import ./helpers/playing { bring, click_all, reach_morning, reload, wake }
import ./homes { Home, Reach }
import ./keepsakes { Keepsake }
import ./model/solid { Color, Solid }
import ./model/staging { Figure }
import ./model/walk
import ./morning { Morning, Pastime, gift_morning_in, morning_in, way_to }
import ./morning_prose
import ./night { Night, night_after }
import ./picture/camera { Camera }
import ./plans/geometry { Point }
import ./plans/survey { plan_of }
import ./telling

with test_tabs

// The picture is first painted on its second frame, and a tab has one a second.
const until_painted = 2s

fn canvas_of(tab: BrowserTab) -> Area {
  box = tab.bounding_box(css("canvas"))
  Area(0, 0, box.width, box.height)
}

fn still_camera(canvas: Area, cue: Cue, home: Home) -> Camera {
  var still = Motion(cue)
  still.skip_ahead(cue)
  Camera(still.pose(home), still.frame, canvas)
}

// The color that's painted at a point of a home's plan, once these reaches have played out.
fn color_on(tab: BrowserTab, reaches: [Reach], home: Home, point: Point) -> TestColor {
  keepsake = Keepsake.all.first_where(one => reaches.has(:pillow(one)))
  tonight = night_after(reaches, keepsake: keepsake)
  shown = Cue { night: tonight, today: Morning.after(tonight) }
  at = still_camera(canvas_of(tab), shown, home).pixel(point)
  tab.color_at(css("canvas"), at.x, at.y)
}

fn is_close(color: TestColor, red: Int, green: Int, blue: Int) -> Bool {
  color.a > 60 and (color.r - red).abs() + (color.g - green).abs() + (color.b - blue).abs() < 20
}

test "all six plans are drawn, each in its own ink" {
  tab = wake(is_still: true)
  wait(until_painted)
  expect is_close(color_on(tab, [], :terrace, Point(8, 2)), 242, 145, 126)
  expect is_close(color_on(tab, [], :bakery, Point(3, 7.7)), 240, 198, 116)
  expect is_close(color_on(tab, [], :boat, Point(1.6, 0.6)), 111, 214, 184)
  expect is_close(color_on(tab, [], :avenue, Point(8.3, 2)), 185, 217, 119)
  expect is_close(color_on(tab, [], :cottage, Point(3.8, 6)), 127, 184, 245)
  expect is_close(color_on(tab, [], :annex, Point(0, 0.6)), 211, 162, 240)
}

test "a plan that's ruled out is erased, and the others stay" {
  tab = wake(is_still: true)
  wait(until_painted)
  tab.click("Count the stairs")
  wait(1s)
  expect color_on(tab, [:sense(:stairs)], :boat, Point(1.6, 0.6)).a == 0
  expect color_on(tab, [:sense(:stairs)], :annex, Point(0, 0.6)).a == 0
  expect is_close(color_on(tab, [:sense(:stairs)], :terrace, Point(8, 2)), 242, 145, 126)
  expect tab.name_of(css("canvas"))
    .ends_with(": Gasworks Terrace, Over the bakery, Larch Avenue, Shingle End")
}

// The opacity at the middle of each of a plan's walls, for those that are in view.
fn wall_opacities(tab: BrowserTab, tonight: Night, home: Home) -> List<Int> {
  (drawn, canvas) = (plan_of(home), canvas_of(tab))
  lens = still_camera(canvas, Cue { night: tonight }, home)
  drawn.rooms
    .flat_map(room => drawn.walls(room))
    .map(wall => lens.pixel(wall.center()))
    .filter(at => canvas.grown(-1).has(at))
    .map(at => tab.color_at(css("canvas"), at.x, at.y).a)
}

// Between them, these two nights erase all six plans.
test "after every reach, the plans that are painted are just those of the homes that are left" {
  set_time_limit(4m)
  goal = each(Home.terrace, Home.annex)
  tab = wake(is_still: true)
  wait(until_painted)
  var tonight = Night()
  for reach in way_to(goal) {
    expect tonight.dare(reach)
    tab.click(telling.label(reach))
    tab.click("Remember {goal.title}")  // This holds it and lets it go, by turns.
    wait(1s)

    // Other plans cross an erased one here and there, so it's known by having gaps in its walls.
    painted = Home.all.filter(home => not wall_opacities(tab, tonight, home).has(0))
    expect painted == tonight.possible
  }
}

test "finding the way erases all five lost plans, and leaves the one that's held" {
  tab = wake(is_still: true)
  wait(until_painted)
  store_found(tab, [:cottage])
  click_all(tab, ["Remember Shingle End", "Find the way there"])
  wait(1s)
  tonight = night_after(way_to(:cottage))
  expect Home.all.filter(home => not wall_opacities(tab, tonight, home).has(0)) == [:cottage]
}

test "the plan that's held in mind brightens, and the others dim" {
  tab = wake(is_still: true)
  wait(until_painted)
  terrace = color_on(tab, [], :terrace, Point(8, 2)).a
  bakery = color_on(tab, [], :bakery, Point(3, 7.7)).a
  tab.click("Remember Gasworks Terrace")
  wait(1s)
  expect color_on(tab, [], :terrace, Point(8, 2)).a > terrace
  expect 0 < color_on(tab, [], :bakery, Point(3, 7.7)).a < bakery
}

test "the morning at Shingle End has a beach and a sea, and the next night is dark again" {
  tab = wake(is_still: true)
  wait(until_painted)
  reach_morning(tab, :cottage)
  wait(1s)
  expect is_close(color_on(tab, way_to(:cottage), :cottage, Point(8, 6.4)), 228, 211, 175)
  expect is_close(color_on(tab, way_to(:cottage), :cottage, Point(11, 3, z: -0.1)), 135, 183, 215)

  tab.click("Start another night")
  wait(1s)
  expect is_close(color_on(tab, [], :terrace, Point(8, 2)), 242, 145, 126)
}

test "the player's figure, in red, goes to where the morning is being spent" {
  tab = wake(is_still: true)
  wait(until_painted)
  reach_morning(tab, :cottage)
  wait(1s)
  (by_the_bed, by_the_sea) = (Point(2, 0.7, z: 2.6), Point(8.6, 4.4, z: 0.65))
  expect is_close(color_on(tab, way_to(:cottage), :cottage, by_the_bed), 214, 56, 43)
  tab.click("Take Bosun down to the sea")
  wait(1s)
  expect is_close(color_on(tab, way_to(:cottage), :cottage, by_the_sea), 214, 56, 43)
  expect not is_close(color_on(tab, way_to(:cottage), :cottage, by_the_bed), 214, 56, 43)
}

test "counting the stairs leaves a footfall on the last of them" {
  tab = wake(is_still: true)
  wait(until_painted)
  last_tread = Point(8, 4.9)
  expect color_on(tab, [], :cottage, last_tread).a == 0
  tab.click("Count the stairs")
  wait(1s)
  expect is_close(color_on(tab, [:sense(:stairs)], :cottage, last_tread), 127, 184, 245)
}

test "with motion, the model takes a few seconds to reach where the still one stands" {
  tab = wake()
  reach_morning(tab, :cottage)
  sea = Point(11, 3, z: -0.1)
  expect not is_close(color_on(tab, way_to(:cottage), :cottage, sea), 135, 183, 215)
  wait(12s)
  expect is_close(color_on(tab, way_to(:cottage), :cottage, sea), 135, 183, 215)
}

// What can be seen as the light comes on, where it is, and its color in the sun.
fn sights(home: Home) -> List<(Str, Point, Color)> {
  match home {
    :terrace => [
      ("you", Point(1.9, 1.2, z: 2.45), 0xd6382b),
      ("Mam", Point(5.4, 2, z: 0.9), 0x4f7f8c),
      ("Col", Point(1.3, 2.5, z: 2.37), 0x5f86c0),
      ("the wallpaper", Point(0.08, 2, z: 3.65), 0xdabca0),
      ("the quilt", Point(1.6, 1.8, z: 2.32), 0xb8513f),
      ("the street", Point(7, 6, z: -0.05), 0xafa9a3),
    ]
    :bakery => [
      ("you", Point(3.9, 1.3, z: 2.8), 0xd6382b),
      ("Bernie", Point(1.35, 1, z: 2.9), 0x2f9c8a),
      ("the wall", Point(0.08, 1.5, z: 3.65), 0xe6d199),
      ("the overcoat", Point(4.85, 1.1, z: 2.43), 0x72756c),
      ("the street", Point(7, 0.5, z: -0.05), 0xa8a5a6),
    ]
    :boat => [
      ("you", Point(7.2, 1.8, z: 0.85), 0xd6382b),
      ("Anselm", Point(5.75, 1.45, z: 1.3), 0x35558a),
      ("the cabin wall", Point(8.5, 0.08, z: 1.6), 0xbc9971),
      ("the quilt", Point(8.6, 0.5, z: 0.4), 0xb8513f),
      ("the towpath", Point(11, -1.2, z: -0.2), 0xaac382),
    ]
    :avenue => [
      ("you", Point(1.5, 2.1, z: 2.8), 0xd6382b),
      ("Anselm", Point(2.65, 1.25, z: 3.05), 0x35558a),
      ("Josie", Point(1.9, 4.8, z: 2.5), 0xffffff),
      ("the wall", Point(0.08, 2.5, z: 3.65), 0xc2cd9c),
      ("the quilt", Point(2.1, 1.55, z: 2.32), 0xb8513f),
      ("the verge", Point(3, 7, z: -0.05), 0x9eba7b),
    ]
    :cottage => [
      ("you", Point(2, 0.7, z: 2.8), 0xd6382b),
      ("Bosun", Point(2.1, 2.3, z: 2.33), 0x8a552b),
      ("the wall", Point(0.08, 1.5, z: 3.65), 0xeae6e0),
      ("the quilt", Point(0.6, 2.1, z: 2.32), 0xa14a41),
      ("the beach", Point(8, 6.4, z: -0.05), 0xe4d3af),
    ]
    :annex => [
      ("you", Point(3, 4.8, z: 0.85), 0xd6382b),
      ("Josie", Point(1.2, 1.1, z: 1.55), 0x3f8a6c),
      ("Kit", Point(0.9, 5.6, z: 0.5), 0xf2b928),
      ("the wall", Point(0.08, 4, z: 1.7), 0xd7c9e0),
      ("the quilt", Point(4.35, 4.8, z: 0.37), 0xb8513f),
      ("the pond", Point(6.7, 3.4, z: 0.06), 0x8ec3d3),
    ]
  }
}

fn looks_like(color: TestColor, due: Color) -> Bool {
  is_close(color, due >> 16, (due >> 8) & 255, due & 255)
}

test "each morning is painted with its own people, walls, covers and ground" {
  set_time_limit(4m)
  home = each(Home.all)
  tab = wake(is_still: true)
  wait(until_painted)
  reach_morning(tab, home)
  wait(1s)
  unseen = sights(home)
    .filter(((_, at, due)) => not looks_like(color_on(tab, way_to(home), home, at), due))
  expect unseen == []
  expect tab.name_of(css("canvas")).starts_with("{home.title} in the morning sun")
}

// The middle of a figure's chest, or of a dog's back.
fn chest(standing: Solid, figure: Figure) -> Point {
  feet = standing.bottom - walk.ankle_height
  standing.area.center().at_height(feet + figure.height * 0.55)
}

// Those in a scene who can't be seen on the canvas.
fn missing_from(tab: BrowserTab, today: Morning, scene: Int) -> List<Text> {
  var missing = List<Text>()
  for standing in walk.figures(today, F64(scene)) {
    :actor(actor) = standing.shape else panic("a figure is an actor")
    seen = color_on(tab, way_to(today.home), today.home, chest(standing, actor.figure))
    if not looks_like(seen, actor.figure.clothes) { missing.push(actor.figure.name) }
  }

  missing
}

test "in every pastime and ending, each person can be seen where the scene puts them" {
  set_time_limit(8m)
  (home, pastimes) =
    (each(Home.all), each([Pastime.lingering, :breakfast], [:breakfast, :outdoors]))
  tab = wake(is_still: true)
  wait(until_painted)
  reach_morning(tab, home)
  var today = morning_in(home)
  for pastime in pastimes {
    today.spend(pastime)
    tab.click(morning_prose.invitation(home, pastime))
    wait(1s)
    expect missing_from(tab, today, today.spent.size) == []
  }

  wait(14s)
  expect missing_from(tab, today, 3) == []
  if home == :avenue {
    expect missing_from(tab, today, 2) == ["you", "Anselm", "Josie"]
  }
}

test "as the light comes on in the narrowboat, no name is written over Anselm" {
  tab = wake(is_still: true)
  wait(until_painted)
  reach_morning(tab, :boat)
  wait(1s)
  anselm = walk.figures(morning_in(:boat), 0.0)[1].area.center()
  for across in [-0.06, 0.0, 0.06] {
    for z in [0.9, 1.0, 1.1, 1.2, 1.3] {
      jersey = anselm + Point(across, -across, z: z)
      expect looks_like(color_on(tab, way_to(:boat), :boat, jersey), 0x35558a)
    }
  }
}

test "at Gasworks Terrace, Mam is beside you at the back door when the morning has ended" {
  set_time_limit(2m)
  tab = wake(is_still: true)
  wait(until_painted)
  reach_morning(tab, :terrace)
  tab.click("Go down and have your hair done")
  tab.click("Melt a hole in the frost with Col")
  wait(1s)
  expect looks_like(color_on(tab, way_to(:terrace), :terrace, Point(1.9, 0.9, z: 2.5)), 0xd6382b)
  expect looks_like(color_on(tab, way_to(:terrace), :terrace, Point(2.85, 0.5, z: 2.45)), 0x5f86c0)

  wait(14s)
  expect looks_like(color_on(tab, way_to(:terrace), :terrace, Point(4.9, 3.9, z: 0.55)), 0xd6382b)
  expect looks_like(color_on(tab, way_to(:terrace), :terrace, Point(5.4, 3.1, z: 0.8)), 0x4f7f8c)
  expect tab.has_text(css(".closing"), "Mam catches you at the back door")
}

test "with motion, Josie comes out to you in the garden after the frogspawn" {
  set_time_limit(2m)
  tab = wake()
  reach_morning(tab, :annex)
  tab.set_frame_rate(2)
  tab.click("Tell Kit the quilt")
  tab.click("Inspect the frogspawn")
  (indoors, beside_you) = (Point(1.2, 1.1, z: 1.55), Point(6, 5.1, z: 0.9))
  wait(9s)
  expect looks_like(color_on(tab, way_to(:annex), :annex, Point(6.2, 4.8, z: 0.8)), 0xd6382b)
  expect looks_like(color_on(tab, way_to(:annex), :annex, indoors), 0x3f8a6c)

  wait(6s)
  expect looks_like(color_on(tab, way_to(:annex), :annex, Point(5.2, 6, z: 0.8)), 0xd6382b)
  expect looks_like(color_on(tab, way_to(:annex), :annex, beside_you), 0x3f8a6c)
  expect not looks_like(color_on(tab, way_to(:annex), :annex, indoors), 0x3f8a6c)
}

test "after a reload the morning goes on from where it stood, and ends with you alone" {
  set_time_limit(2m)
  tab = wake()
  reach_morning(tab, :avenue)
  tab.click("Make a Roman")
  reload(tab)
  tab.set_frame_rate(2)
  wait(1s)
  var today = morning_in(:avenue)
  today.spend(:lingering)
  expect missing_from(tab, today, 1) == []

  tab.click("Try Anselm’s loaf")
  today.spend(:breakfast)
  wait(5s)
  expect missing_from(tab, today, 2) == []
  wait(10s)
  expect missing_from(tab, today, 2) == ["you", "Anselm", "Josie"]
  expect missing_from(tab, today, 3) == []

  reload(tab)
  tab.set_frame_rate(2)
  wait(1s)
  expect missing_from(tab, today, 3) == []
}

test "finding a keepsake leaves a glint round the pillow" {
  tab = wake(is_still: true)
  wait(until_painted)
  store_had(tab, earning_all)
  tab.click("A bicycle clip")
  ray = Point(0.314, -0.296)
  expect color_on(tab, [], :cottage, ray).a < 60
  tab.click("Feel under the pillow")
  wait(1s)
  expect is_close(color_on(tab, [:pillow(:clip)], :cottage, ray), 127, 184, 245)
}

test "in every gift's scene, and the ending after it, each person can be seen" {
  set_time_limit(8m)
  keepsake = each(Keepsake.all)
  tab = wake(is_still: true)
  wait(until_painted)
  store_had(tab, earning_all)
  tab.click(keepsake.title)
  bring(tab, keepsake)
  var today = gift_morning_in(keepsake.destination)
  for pastime in [Pastime.outdoors, :gift] {
    today.spend(pastime)
    tab.click(morning_prose.invitation(today.home, pastime))
  }

  wait(1s)
  expect missing_from(tab, today, 2) == []
  wait(14s)
  expect missing_from(tab, today, 3) == []
}
