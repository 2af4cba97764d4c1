// Adds up a comparison by answering point.
import ./changes { ComparedCall }

data Tally { before: Int = 0, lost: Int = 0, gained: Int = 0, after: Int = 0 }

// A `point` line for each of the names, and then a `move` line for each pair that has one.
pub fn lines(names: [Text], calls: [ComparedCall]) -> List<Text> {
  points = count_points(names, calls).entry_list().sorted_by(entry => entry.key[..])
  moves = count_moves(calls).entry_list().sorted_by(entry => (entry.key.0[..], entry.key.1[..]))
  points.map(entry => point_line(entry.key, entry.value))
    + moves.map(entry => "move\t{entry.key.0}\t{entry.key.1}\t{entry.value}")
}

fn point_line(name: Str, tally: Tally) -> Text {
  "point\t{name}\t{tally.before}\t{tally.lost}\t{tally.gained}\t{tally.after}"
}

spec fn is_tally_of(tally: Tally, name: Text, calls: [ComparedCall]) -> Bool {
  tally.before == calls.count(call => call.from == name)
    and tally.lost == calls.count(call => call.from == name and call.after.point != name)
    and tally.gained == calls.count(call => call.from != name and call.after.point == name)
    and tally.after == calls.count(call => call.after.point == name)
}

fn count_points(names: [Text], calls: [ComparedCall]) -> Map<Text, Tally> {
  claim every name in names { result.has(name) }
  claim every name, tally in result { is_tally_of(tally, name, calls) }

  // No call vanishes, or is counted twice.
  claim every _, tally in result { tally.before - tally.lost + tally.gained == tally.after }
  claim result.values().sum(tally => tally.before) == calls.size
  claim result.values().sum(tally => tally.after) == calls.size

  var tallies = Map.of(names, name => (name, Tally {}))
  for call in calls {
    moved = Int(call.from != call.after.point)

    edit loser = tallies.get_or_insert(call.from, Tally {})
    loser.before += 1
    loser.lost += moved

    edit gainer = tallies.get_or_insert(call.after.point, Tally {})
    gainer.gained += moved
    gainer.after += 1
  }

  tallies
}

// The number of calls, by loser and gainer.
fn count_moves(calls: [ComparedCall]) -> Map<(Text, Text), Int> {
  claim every loser: Text, gainer: Text {
    count = calls.count(call => call.from == loser and call.after.point == gainer)
    result.get((loser, gainer)) == if loser != gainer and count > 0 { some(count) } else { none }
  }

  var moves = Map<(Text, Text), Int>()
  for call in calls {
    if call.from != call.after.point { moves.increment((call.from, call.after.point)) }
  }

  moves
}
