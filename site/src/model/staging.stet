// Who is in each morning, and where they stand for each part of it.
import ../homes { Home }
import ../morning { Pastime }
import ../plans/geometry { Point }
import ./solid { Color }

pub type Build = skirted | trousered | dog

pub data Figure { name: Text, build: Build, height: F64, clothes: Color, hair: Color }

fn Figure.new(name: Str, build: Build, height: F64, clothes: Color, hair: Color) -> Figure {
  Figure { name, build, height, clothes, hair }
}

// The player wears the same red at every age.
pub fn you(home: Home) -> Figure {
  hair: Color = if home.age < 60 { 0x7a4226 } else { 0xe9e6e2 }
  Figure("you", :skirted, if home.age < 16 { 1.05 } else { 1.45 }, 0xd6382b, hair)
}

pub table company(home: Home) -> List<Figure> {
  :terrace => [Figure("Mam", :skirted, 1.5, 0x4f7f8c, 0x4a3226), Figure("Col", :trousered, 0.92, 0x5f86c0, 0xb9772f)]
  :bakery  => [Figure("Bernie", :skirted, 1.55, 0x2f9c8a, 0x2a2228)]
  :boat    => [Figure("Anselm", :trousered, 1.75, 0x35558a, 0xe0bd62)]
  :avenue  => [Figure("Anselm", :trousered, 1.75, 0x35558a, 0xc2b08a), Figure("Josie", :skirted, 1.1, 0xffffff, 0xa8642c)]
  :cottage => [Figure("Bosun", :dog, 0.7, 0x8a552b, 0x4a2e1a)]
  :annex   => [Figure("Josie", :skirted, 1.55, 0x3f8a6c, 0x9c8672), Figure("Kit", :trousered, 1.0, 0xf2b928, 0x3a2a22)]
}

// The route leads from the bedside to where the player stands. The places are the company's, in
// order, or there are none once they've left. They leave room for everyone's name, which
// people.tests checks.
pub data Scene { route: List<Point>, places: List<Point> }

fn Scene.new(route: [(F64, F64)], places: [(F64, F64)]) -> Scene {
  Scene { route: route.map(((x, y)) => Point(x, y)), places: places.map(((x, y)) => Point(x, y)) }
}

const terrace_stairs = [(3.2, 2.45), (3.7, 2.3), (3.7, 0.5), (7.3, 0.5), (7.5, 3.0)]
const bakery_stairs = [(1.5, 2.9), (1.5, 3.6), (0.5, 3.7), (0.5, 7.1), (1.5, 7.1)]
const avenue_stairs = [(3.2, 2.6), (3.75, 2.6), (3.75, 0.5), (7.4, 0.5), (7.6, 2.9)]
const cottage_door = [(3.6, 2.8), (3.6, 3.7)]

// An ending's route is shared with the pastime outdoors, so that the way back from there is short.
const terrace_back_door = terrace_stairs[..] + [(7.3, 3.9), (4.9, 3.9)]
const bakery_door = bakery_stairs[..] + [(4.5, 7.1)]
const avenue_back_door = avenue_stairs[..] + [(7.6, 3.75)]
const cottage_porch = cottage_door[..] + [(3.7, 4.9), (4.6, 4.9)]
const annex_garden_door = [(3.1, 5.9), (5.2, 6.0)]

// With no pastime, this is the scene as the light comes on.
pub table scene(home: Home, pastime: Pastime?) -> Scene {
  :terrace | none             => Scene([], [(5.4, 2.0), (1.3, 2.5)])
  :terrace | some(:lingering) => Scene([(1.9, 0.9)], [(5.4, 2.0), (2.85, 0.5)])
  :terrace | some(:breakfast) => Scene(terrace_stairs, [(7.65, 2.05), (5.6, 3.4)])
  :terrace | some(:outdoors)  => Scene(terrace_back_door + [(3.8, 3.9), (3.4, 5.2)], [(1.9, 5.1), (5.6, 3.4)])
  :terrace | some(:gift)      => Scene(terrace_stairs[..] + [(7.3, 3.9), (6.6, 3.95)], [(5.45, 3.95), (1.3, 2.5)])
  :bakery  | none             => Scene([], [(1.35, 1.0)])
  :bakery  | some(:lingering) => Scene([(3.6, 1.5)], [(2.25, 1.85)])
  :bakery  | some(:breakfast) => Scene(bakery_stairs + [(1.5, 5.3), (1.8, 5.35)], [(3.4, 5.1)])
  :bakery  | some(:outdoors)  => Scene(bakery_door + [(5.8, 7.1)], [(6.6, 5.6)])
  :bakery  | some(:gift)      => Scene([(2.6, 2.15)], [(2.7, 1.1)])
  :boat    | none             => Scene([], [(5.75, 1.45)])
  :boat    | some(:lingering) => Scene([(7.9, 1.75)], [(6.85, 1.8)])
  :boat    | some(:breakfast) => Scene([(5.0, 1.8), (4.0, 1.3)], [(2.9, 1.25)])
  :boat    | some(:outdoors)  => Scene([(5.0, 1.8), (0.6, 1.8)], [(1.1, 0.75)])
  :boat    | some(:gift)      => Scene([(5.0, 1.8), (4.1, 1.95)], [(4.35, 1.0)])
  :avenue  | none             => Scene([], [(2.65, 1.25), (1.9, 4.8)])
  :avenue  | some(:lingering) => Scene(avenue_stairs[..2] + [(3.75, 4.0), (2.8, 4.0), (2.4, 4.5)], [(5.4, 3.3), (1.35, 5.05)])
  :avenue  | some(:breakfast) => Scene(avenue_stairs, [(5.3, 3.7), (6.7, 3.75)])
  :avenue  | some(:outdoors)  => Scene(avenue_back_door + [(7.6, 4.9)], [(5.1, 6.6), (6.4, 6.6)])
  :avenue  | some(:gift)      => Scene(avenue_stairs[..4] + [(7.4, 1.25), (6.3, 1.25)], [(5.2, 1.5), (1.9, 4.8)])
  :cottage | none             => Scene([], [(2.1, 2.3)])
  :cottage | some(:lingering) => Scene([(2.1, 2.5), (1.1, 2.55)], [(2.4, 2.35)])
  :cottage | some(:breakfast) => Scene(cottage_door + [(2.4, 4.55), (1.1, 4.55)], [(2.9, 4.6)])
  :cottage | some(:outdoors)  => Scene(cottage_porch + [(8.5, 4.9), (8.6, 4.4)], [(9.0, 2.9)])
  :cottage | some(:gift)      => Scene(cottage_door + [(3.1, 3.7)], [(2.3, 4.55)])
  :annex   | none             => Scene([], [(1.2, 1.1), (0.9, 5.6)])
  :annex   | some(:lingering) => Scene([(3.05, 4.4)], [(1.2, 1.1), (3.1, 5.6)])
  :annex   | some(:breakfast) => Scene([(1.6, 5.6), (0.7, 5.5), (0.7, 2.8), (1.8, 2.4)], [(0.65, 2.35), (4.2, 2.1)])
  :annex   | some(:outdoors)  => Scene(annex_garden_door + [(6.2, 4.8)], [(1.2, 1.1), (7.4, 4.5)])
  :annex   | some(:gift)      => Scene([(2.9, 4.9)], [(1.2, 1.1), (2.1, 5.75)])
}

pub table ending(home: Home) -> Scene {
  :terrace => Scene(terrace_back_door, [(5.4, 3.1), (7.5, 1.9)])
  :bakery  => Scene(bakery_door, [(4.6, 6.05)])
  :boat    => Scene([(7.9, 1.75), (9.2, 1.8)], [(9.55, 0.95)])
  :avenue  => Scene(avenue_back_door + [(5.4, 3.75), (5.4, 3.0)], [])
  :cottage => Scene(cottage_porch, [(5.3, 4.1)])
  :annex   => Scene(annex_garden_door, [(6.0, 5.1), (7.9, 3.4)])
}
