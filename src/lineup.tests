import ./catalog { Units }
import ./samples { at, demo }

type Small = Int where 1 <= it <= 5
type Few = List<Small> where it.size <= 4

// Whether each of these sizes has its room, on a host with `free` that's waiting for `stops`.
fn served(free: Int, stops: [Int], sizes: [Int]) -> List<Bool> {
  victims = List.filled_by(stops.size, i => demo("old{i}", Units(stops[i])))
  var host = Host(at(0s))
  host.join(Units(free + stops.sum()), victims.map(victim => (victim, 9000)), at(0s))
  for victim in victims { host.put_away(victim.name, at(0s)) }

  line = List.filled_by(sizes.size, i => demo("new{i}", Units(sizes[i])))
  names = with_room(host, line, victims, at(0s))
  line.map(need => names.has(need.name))
}

test served {
  3, [1], [2, 1]    => [true, true]
  2, [1], [2, 1]    => [true, false]
  2, [1, 1], [3, 1] => [false, false]
  1, [3], [2, 1]    => [false, true]  // The first has to wait, and its stop will be enough.
  1, [2, 2], [4, 1] => [false, true]
  1, [1, 3], [2, 1] => [false, false]  // The smaller stop may come first.
}

test "whichever stops come first, nobody lacks room that a later one was given" (
  free: Small,
  stops: Few,
  sizes: Few,
) {
  has_room = served(free, stops.map(size => Int(size)), sizes.map(size => Int(size)))
  for done in 0..1 << stops.size {
    var room: Int = free
    for i, size in stops {
      if (done >> i) & 1 == 1 { room += size }
    }

    for place in 0..sizes.size {
      needed = sizes[..=place].sum(size => Int(size))
      var given_away = 0
      for later in place + 1..sizes.size {
        if has_room[later] { given_away += sizes[later] }
      }

      expect needed > room or needed + given_away <= room
      expect needed > free or has_room[place]
    }
  }
}
