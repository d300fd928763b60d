// Finds the sources near a position without measuring the distance to all of them.
import ./sky { Position }
import ./source { Source }

// The id is the source's place in the list of all sources.
pub data Listed { id: Size, source: Source }

pub type Finder { pub readonly south_to_north: List<Listed>, widest_reach: Int }
  claim every later in 0..@south_to_north.size {
    every earlier in 0..later { dec(@south_to_north[earlier]) <= dec(@south_to_north[later]) }
  }
  claim every listed in @south_to_north { listed.source.reach() <= @widest_reach }

fn dec(listed: Listed) -> Int { listed.source.position.dec }

// Makes a finder for the sources of one side.
pub fn Finder.new(sources: [Source], side: source.Side) -> Finder {
  claim every id, each in sources {
    each.side != side or result.south_to_north.has(Listed { id, source: each })
  }

  claim every listed in result.south_to_north {
    listed.id < sources.size and sources[listed.id] == listed.source and listed.source.side == side
  }

  var listed = List<Listed>(), widest_reach = 0
  for id, each in sources {
    if each.side != side { continue }
    listed.push(Listed { id, source: each })
    widest_reach = max(widest_reach, each.reach())
  }

  listed.sort_by(dec)
  Finder { south_to_north: listed, widest_reach }
}

// The ids of the sources that could be the same galaxy as `seeker`, if that were at `position`.
pub fn Finder.plausible(self, seeker: Source, position: Position) -> List<Size> {
  claim every listed in @south_to_north {
    if could_be_one(seeker, position, listed.source) { result.has(listed.id) }
  }

  claim every id in result {
    any listed in @south_to_north {
      listed.id == id and could_be_one(seeker, position, listed.source)
    }
  }

  (first, end) = @strip(position, seeker.reach() + @widest_reach)
  var found = List<Size>()
  for at in first..end {
    listed = @south_to_north[at]
    if (dec(listed) - position.dec).abs() > seeker.reach() + listed.source.reach() { continue }
    if could_be_one(seeker, position, listed.source) { found.push(listed.id) }
  }

  found
}

pub fn could_be_one(seeker: Source, position: Position, other: Source) -> Bool {
  spec distance = sky.separation(position, other.position)
  claim result
    == (distance * distance <= 25 * (seeker.sigma * seeker.sigma + other.sigma * other.sigma)
      or distance <= seeker.radius
      or distance <= other.radius)
  claim if result {
    (other.position.dec - position.dec).abs() <= seeker.reach() + other.reach()
  }

  source.is_plausible(seeker, other, sky.separation(position, other.position))
}

// The ids of the sources within `distance` of a position.
pub fn Finder.within(self, position: Position, distance: Int) -> List<Size> {
  (first, end) = @strip(position, distance)
  var found = List<Size>()
  for listed in @south_to_north[first..end] {
    if sky.separation(position, listed.source.position) <= distance { found.push(listed.id) }
  }

  found
}

// A strip of latitude goes all the way round the sky, so the wrap needs no special care.
fn Finder.strip(self, position: Position, half_width: Int) -> (Size, Size) {
  require half_width >= 0
  claim result.0 <= result.1 <= @south_to_north.size
  claim every at, listed in @south_to_north {
    (result.0 <= at < result.1) == ((dec(listed) - position.dec).abs() <= half_width)
  }

  first = @south_to_north.partition_point(listed => dec(listed) < position.dec - half_width)
  end = @south_to_north.partition_point(listed => dec(listed) <= position.dec + half_width)
  (first, end)
}
