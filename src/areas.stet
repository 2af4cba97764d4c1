// Chooses among the answering points whose areas contain a location.
import ./addresses { AddressSet }
import ./geometry { Polygon, Position }
import ./records { Location }

pub data AnsweringPoint { name: Text, polygons: List<Polygon>, addresses: AddressSet }

// How an area contains a location. The lowest rank wins.
pub table Fit  | rank: Int {
  inside       | 0
  on_boundary  | 0
  house_number | 0
  street       | 1
  town         | 2
}

spec fn polygon_has(polygon: Polygon, position: Position) -> Bool {
  opposite = Position { ..position, longitude: -position.longitude }
  polygon.place(position) is not :outside
    or (position.longitude.abs() == 1_800_000_000 and polygon.place(opposite) is not :outside)
}

pub fn AnsweringPoint.fit(self, location: Location) -> Fit? {
  // An area contains just what its polygons and its address entries do.
  claim (result is not none) == match location {
    :position(position) => any polygon in @polygons { polygon_has(polygon, position) }
    :address(address) => @addresses.find(address) is not none
  }

  match location {
    :position(position) => @fit_position(position) else @fit_position(try position.other_spelling())
    :address(address) => match try @addresses.find(address) {
      :house_number => :house_number
      :street => :street
      :town => :town
    }
  }
}

fn AnsweringPoint.fit_position(self, position: Position) -> Fit? {
  claim (result is none) == every polygon in @polygons { polygon.place(position) is :outside }
  claim (result == :inside) == any polygon in @polygons { polygon.place(position) is :inside }
  claim result is none | some(:inside | :on_boundary)

  var fit: Fit? = none
  for polygon in @polygons {
    match polygon.place(position) {
      :inside => return :inside
      :on_boundary => fit = :on_boundary
      :outside => {}
    }
  }

  fit
}

// An answering point whose area contains the location.
pub data Candidate { name: Text, fit: Fit }

// `tied` has the other candidates of the winner's rank, in order of name.
pub data Choice { winner: Candidate, tied: List<Candidate> }

// Any tie is an overlap, unless the position is on the boundary of every area that's tied.
pub fn Choice.is_overlap(self) -> Bool {
  is_on_every_boundary =
    @winner.fit is :on_boundary and @tied.all(other => other.fit is :on_boundary)
  not @tied.is_empty() and not is_on_every_boundary
}

// A tie goes to the name that sorts first, so the order of `points` doesn't matter.
pub fn choose(points: [AnsweringPoint], location: Location) -> Choice? {
  // Someone is chosen whenever an area contains the location, and it's one of those.
  claim (result is none) == every point in points { point.fit(location) is none }
  claim if result is some(choice) {
    any point in points {
      point.name == choice.winner.name and point.fit(location) == choice.winner.fit
    }
  }

  claim if result is some(choice) {
    every point in points {
      if point.fit(location) is some(fit) {
        choice.winner.fit.rank < fit.rank
          or (choice.winner.fit.rank == fit.rank and choice.winner.name <= point.name)
      }
    }
  }

  candidates = find_candidates(points, location)
  winner = try candidates.min_by(candidate => (candidate.fit.rank, candidate.name[..]))
  tied = candidates.filter(other => other.fit.rank == winner.fit.rank and other.name != winner.name)
  Choice { winner, tied: tied.sorted_by(other => other.name[..]) }
}

fn find_candidates(points: [AnsweringPoint], location: Location) -> List<Candidate> {
  claim every point in points {
    if point.fit(location) is some(fit) { result.has(Candidate { name: point.name, fit }) }
  }

  claim every candidate in result {
    any point in points {
      point.name == candidate.name and point.fit(location) == candidate.fit
    }
  }

  var candidates = List<Candidate>()
  for point in points {
    if point.fit(location) is some(fit) { candidates.push(Candidate { name: point.name, fit }) }
  }

  candidates
}

pub proof fn order_does_not_matter(a: [AnsweringPoint], b: [AnsweringPoint], location: Location) {
  require is_permutation(a, b)

  claim choose(a, location)?.winner.name == choose(b, location)?.winner.name
}

// A position on an area's outline has a taker, unless a hole cuts it out, so it can't fall between
// two neighbors. It goes to that area, or to one whose name sorts earlier.
pub proof fn a_boundary_is_never_left_out(points: [AnsweringPoint], position: Position) {
  claim every point in points {
    if any polygon in point.polygons {
      geometry.is_on_ring(polygon.outline, position) and not polygon.is_cut_out(position)
    } {
      choose(points, :position(position)) is some(choice) and choice.winner.name <= point.name
    }
  }
}

// Longitudes 180 and -180 are the same place.
pub proof fn the_180th_meridian_is_one_line(points: [AnsweringPoint], latitude: geometry.Latitude) {
  spec east = Location.position(Position { latitude, longitude: 1_800_000_000 })
  spec west = Location.position(Position { latitude, longitude: -1_800_000_000 })

  claim choose(points, east)?.winner.name == choose(points, west)?.winner.name
}
