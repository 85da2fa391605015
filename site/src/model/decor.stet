// The colors of each home, and the land or water that it stands in.
import ../homes { Home }
import ../picture/easing { scatter }
import ../plans/geometry { Area }
import ./solid { Color, Solid }

pub data Decor { outside: Color, walls: Color, accent: Color, tiles: Color, sky: Color }

pub table decor_of(home: Home) -> Decor {
  :terrace => Decor { outside: 0xb9654c, walls: 0xe9c9a8, accent: 0xa8433a, tiles: 0xc98061, sky: 0xf0bdb4 }
  :bakery  => Decor { outside: 0xcfa770, walls: 0xf6e0a0, accent: 0xd9577a, tiles: 0xece4d2, sky: 0xf7d08c }
  :boat    => Decor { outside: 0x2f6b58, walls: 0xe8bd7e, accent: 0xc4452f, tiles: 0xe8bd7e, sky: 0xbfe0d2 }
  :avenue  => Decor { outside: 0xe6d5b8, walls: 0xcfdca4, accent: 0xe08a2e, tiles: 0xeadbb4, sky: 0xc2def0 }
  :cottage => Decor { outside: 0x55535c, walls: 0xfaf7ee, accent: 0x4a7fb5, tiles: 0xdcd6c8, sky: 0xb0d0ee }
  :annex   => Decor { outside: 0xc9b7a4, walls: 0xe6d8ee, accent: 0x7f5fae, tiles: 0xcfe0dc, sky: 0xe2cdee }
}

pub fn ground_level(home: Home) -> F64 {
  if home == :boat { -0.55 } else { -0.05 }
}

pub fn surroundings(home: Home) -> List<Solid> {
  match home {
    :terrace => [land(Area(-0.5, -0.5, 9.1, 7.1), 0xa39c98)]
    :bakery => [land(Area(-0.5, -0.5, 8.3, 8.8), 0x9a989c)]
    :boat => [
      Solid(Area(-0.8, -2, 13.2, 1.6), -0.95, -0.2, 0x9dbb72),
      Solid(Area(-0.8, -0.4, 13.2, 4.4), -0.95, -0.55, 0x83b8ad, shape: :water),
      Solid(Area(10.3, 0, 1.6, 2.3), -0.55, 0.1, 0x2f6b58, shape: :prow),
    ]
    :avenue => [land(Area(-0.5, -0.5, 9.4, 8.1), 0x8fb069)]
    :cottage => [
      land(Area(-0.5, -0.5, 9.7, 7.4), 0xe0cda6),
      Solid(Area(9.2, -0.5, 2, 7.4), -0.45, -0.1, 0x74add4, shape: :water),
    ] + pebbles(Area(6.2, -0.3, 2.8, 4.4))
    :annex => [land(Area(-0.5, -0.5, 9.2, 7.7), 0xcfc4a8)]
  }
}

fn land(area: Area, color: Color) -> Solid { Solid(area, -0.45, -0.05, color) }

fn pebbles(beach: Area) -> List<Solid> {
  List.filled_by(36, index => {
    seed = F64(index)
    size = 0.1 + 0.14 * scatter(seed + 0.3)
    area = Area(
      beach.west + beach.width() * scatter(seed),
      beach.north + beach.depth() * seed / 36.0,
      size,
      size,
    )
    Solid(area, -0.05, 0, if index % 3 == 0 { 0xf4eee0 } else { 0xb3a792 }, shape: :drum)
  })
}
