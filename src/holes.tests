import ./geometry { Polygon }
import ./sample_tables { mistake, named, one_polygon }

type Small = Int where 0 <= it <= 4
type Shift = Int where -3 <= it <= 3
type Corners = List<(Small, Small)> where it.size <= 4

// Tries the points along each edge, on a grid that's made up to 32 times finer. That's enough to
// land on any crossing of two edges that each span at most 4 by 4.
fn has_point_in(hole: [(Int, Int)], outline: [(Int, Int)]) -> Bool {
  for steps in 17..=32 {
    area = Polygon(outline.map(((x, y)) => Position { longitude: x * steps, latitude: y * steps }))
    for index, (x, y) in hole {
      (next_x, next_y) = hole[(index + 1) % hole.size]
      for step in 0..steps {
        longitude = x * steps + (next_x - x) * step
        latitude = y * steps + (next_y - y) * step
        if area.place(Position { longitude, latitude }) is not :outside { return true }
      }
    }
  }

  false
}

fn polygon_mistake(rings: [List<(Int, Int)>]) -> Text {
  texts = rings.map(ring => "[" + ring.map(((x, y)) => "[{x}, {y}]").join(", ") + "]")
  mistake("{named("b")}, {one_polygon(texts)}")
}

test "a hole is refused just when no point on its edges is inside or on its outline" (
  first_corners: [[(Small, Small); 3]; 2],
  more_corners: [Corners; 2],
  shift: (Shift, Shift),
) {
  outline = (first_corners[0] + more_corners[0]).map(((x, y)) => (Int(x), Int(y)))
  hole = (first_corners[1] + more_corners[1]).map(((x, y)) => (x + shift.0, y + shift.1))
  if Set.of(outline).size < 3 or Set.of(hole).size < 3 { return }  // It's refused for that.

  // The outline serves as a hole that's sound, on each side of the one that's tried.
  expect polygon_mistake([outline, outline, hole, outline])
    == if has_point_in(hole, outline) { "no mistake" } else { "polygons[0][2]" }
}

test "a hole is placed exactly, even if its edges span the Earth" {
  outline: List<(Int, Int)> = [(-180, -90), (180, -90), (180, 90)]
  expect polygon_mistake([outline, [(-180, 90), (180, -89), (-179, 90)]]) == "no mistake"
  expect polygon_mistake([outline, [(-180, 90), (0, 0), (-179, 90)]]) == "no mistake"
  expect polygon_mistake([outline, [(-180, 90), (-180, -89), (179, 90)]]) == "polygons[0][1]"
}
