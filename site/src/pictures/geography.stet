// The coasts and the sea lanes, in degrees of longitude and latitude.
import ../rules/town { Town }
import ./pen { Point, blend }

pub const chart_width = 760.0
pub const chart_height = 400.0

const americas = """
  -120,60 -64,60 -56,52 -66,50 -70,47 -65,49 -64,46 -60,46 -66,43.5 -65,45.5 -70,43.8 -71,42.3
  -70,41.6 -74,40.6 -76,37.5 -75.5,35.3 -80,32.6 -81.6,30.6 -80,26.5 -80.6,25 -82.7,27.8 -83.5,30
  -88,30.4 -89.4,29 -94,29.7 -97.5,27.5 -97.7,22 -95,18.3 -91,18.8 -90.3,21.2 -86.8,21.6 -88.5,16
  -83.3,15.6 -83.7,11 -81.5,8.9 -79,9.7 -77,8.4 -75,11 -71.5,12.4 -68,10.6 -62,10.7 -57,6 -52,5
  -50,0 -44,-2.5 -40,-2.8 -35,-5.5 -35,-9 -39,-13 -39.5,-19 -42,-23 -45,-23.4 -48.5,-26 -49,-29
  -54,-35 -58,-34.3 -57,-38 -62,-39 -66,-50 -75,-50 -73.5,-38 -71.5,-31 -70,-19 -76,-14.5 -81.3,-5
  -80,1 -77,4 -78.5,8.4 -81,7.4 -85.7,10 -87.5,13 -92,14.3 -94.5,16.2 -97,15.7 -105,19.5 -120,30
  """

const old_world = """
  8,60 4,52 -1,49.4 -4.7,48.5 -1,46 -1.7,43.4 -9,43.5 -9,37 -5.6,36.3 -2,36.8 0,39.7 3.5,43.3
  9,44.3 16,40 15.7,38 18.5,40.3 12.3,44.6 13.5,45.7 19.5,41.7 22,36.6 24,38 23,40.5 26.5,40.6
  27.5,36.7 36,36.6 34.3,31.3 29,30.9 21.5,33 19,30.3 10.3,34 10.7,37.2 1,36.5 -6,35.6 -9.7,31
  -13,27.7 -17,21.5 -16.2,18 -17.4,14.5 -13,8.5 -8,4.4 -2,4.8 4,6.4 6,4.3 9.7,4 9,-1 12,-5.5
  13.8,-11 11.7,-17.5 14.5,-23 15.3,-27.5 18.4,-34.5 26,-34 32.5,-28.5 33,-25.5 35.5,-24 34.8,-20
  40.7,-15 39,-5.5 43,0.5 48,4.5 51.3,12 43.8,10.5 39,16 32.5,29.5 35,28 43.4,12.8 52,15.7 57.7,19
  59.8,22.5 56.3,26 52,24 48,30 50.5,30 53,27 57,27 58,25.6 66.5,25.4 70.5,20.7 72.7,21.5 73.5,16
  77.5,7.7 80,11 80.2,15.5 86.7,20.5 88,22 91.5,22.6 94.4,16 97.3,17 98.4,8 103.5,1.3 120,20 120,60
  """

const islands: List<Text> = [
  "-85,21.9 -82.5,23.3 -79,22.6 -74,20.2 -77.7,19.8 -78.5,21.4 -82,22.3",
  "-73.3,19.9 -70,19.8 -68.2,18.4 -71.4,17.7 -74.5,18.4 -72.5,18.7",
  "-78.4,18.4 -76.6,18.5 -76.2,17.8 -77.6,17.7",
  "-67.3,18.6 -65.5,18.5 -65.7,17.8 -67.2,17.9",
  "-62,16.8 -61.1,16.6 -61.3,15.8 -62,15.9",
  "-61.5,15.1 -60.6,15 -60.6,14.1 -61.4,14.2",
  "-59.4,47.7 -56,51.5 -53,48.7 -53,46.7",
  "49.3,-12 50.5,-15.5 47,-25.3 44,-25 43.3,-22 44.3,-16.4",
  "80.2,9.7 82,7.3 80.5,5.8 79.8,7",
  "12.4,38 15.4,38.2 15,36.6",
  "8.3,41 9.3,43 9.7,39.2 8.4,39",
]

table waypoints(town: Town) -> Str {
  :boston      => "-71,42.3"
  :charleston  => "-71,42.3 -67.5,41 -73,33 -80,32.7"
  :havana      => "-71,42.3 -66,41 -71,29 -77,24 -82.3,23"
  :martinique  => "-71,42.3 -63,41 -58,26 -61,14.6"
  :new_orleans => "-71,42.3 -67,41 -73,30 -79.5,24 -85,25.5 -90,29.8"
  :rio         => "-71,42.3 -55,40 -33,10 -28,-10 -36,-23 -43.2,-22.9"
  :calcutta    => "-71,42.3 -48,41 -26,12 -20,-24 14,-40 52,-35 82,-8 88.3,22.3"
}

pub const coasts: List<List<Point>> =
  [americas, old_world].map(drawn) + islands.map(island => drawn(island))

const lanes: List<List<Point>> = Town.all.map(town => rounded(rounded(drawn(waypoints(town)))))

// Most of the towns are in the northwest, so the chart gives that corner more room.
pub fn project(longitude: F64, latitude: F64) -> Point {
  x = (longitude + 100.0) * 2.9
    + (min(longitude, -60.0) + 100.0) * 3.4
    + (min(longitude, -35.0) + 100.0) * 0.7
  y = (49.0 - latitude) * 3.0 + (49.0 - max(latitude, 14.0)) * 3.6
  (x, y)
}

fn drawn(places: Str) -> List<Point> {
  rounded(places.words().list().map(place => {
    degrees = place.split(',').list().map(number => number.to_float() else panic("not a number"))
    project(degrees[0], degrees[1])
  }))
}

// Cuts each corner of a line, and keeps its ends.
fn rounded(points: [Point]) -> List<Point> {
  var line: List<Point> = [points[0]]
  for i in 1..points.size {
    line.extend([between(points[i - 1], points[i], 0.25), between(points[i - 1], points[i], 0.75)])
  }

  line + [points[points.size - 1]]
}

fn between(from: Point, to: Point, share: F64) -> Point {
  (blend(from.0, to.0, share), blend(from.1, to.1, share))
}

pub fn distance(from: Point, to: Point) -> F64 { (to.0 - from.0).hypot(to.1 - from.1) }

pub fn lane_to(town: Town) -> List<Point> { lanes[Int(town)] }

pub fn place_of(town: Town) -> Point { lanes[Int(town)].last() else panic("a lane has an end") }

// The point that's that share of the way from Boston.
pub fn along_lane(town: Town, share: F64) -> Point {
  lane = lanes[Int(town)]
  steps = List.filled_by(lane.size - 1, i => distance(lane[i], lane[i + 1]))
  var left = share * steps.sum()
  for i, step in steps {
    if left < step { return between(lane[i], lane[i + 1], left / step) }
    left -= step
  }

  place_of(town)
}

pub fn town_near(point: Point) -> Town? {
  nearest = try Town.all.min_by(town => distance(place_of(town), point))
  if distance(place_of(nearest), point) <= 36.0 { nearest } else { none }
}
