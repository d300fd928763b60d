// Finds the sources near a position without measuring the distance to all of them.
import ./sky { Position }
import ./source { Source }

// The id is the source's place in the list of all sources.
pub data Listed { id: Size, source: Source }

// The few sources that reach furthest are listed apart too, or they'd widen every search.
pub type Finder {
  pub readonly south_to_north: List<Listed>,
  usual_reach: Int,
  outsized: List<Listed>,
}
  claim every later in 0..@south_to_north.size {
    every earlier in 0..later { dec(@south_to_north[earlier]) <= dec(@south_to_north[later]) }
  }
  claim every listed in @south_to_north {
    listed.source.reach() <= @usual_reach or @outsized.has(listed)
  }
  claim every listed in @outsized { @south_to_north.has(listed) }

fn dec(listed: Listed) -> Int { listed.source.position.dec }

// Makes a finder for the sources of one side.
pub fn Finder.new(sources: [Source], side: source.Side) -> Finder {
  claim every id, each in sources {
    each.side != side or result.south_to_north.has(Listed { id, source: each })
  }

  claim every listed in result.south_to_north {
    listed.id < sources.size and sources[listed.id] == listed.source and listed.source.side == side
  }

  var listed = List<Listed>()
  for id, each in sources {
    if each.side != side { continue }
    listed.push(Listed { id, source: each })
  }

  listed.sort_by(dec)
  reaches = listed.map(it => it.source.reach()).sorted()
  usual_reach = reaches.get(reaches.size * 99 / 100) else 0
  outsized = listed.filter(it => it.source.reach() > usual_reach)
  Finder { south_to_north: listed, usual_reach, outsized }
}

// The ids of the sources that could be the same galaxy as `seeker`, if that were at `position`.
pub fn Finder.plausible(self, seeker: Source, position: Position) -> List<Size> {
  claim every listed in @south_to_north {
    if could_be_one(seeker, position, listed.source) { result.has(listed.id) }
  }

  claim every id in result {
    any listed in @south_to_north {
      listed.id == id and could_be_one(seeker, position, listed.source)
    }
  }

  (first, end) = @strip(position, seeker.reach() + @usual_reach)
  var found = List<Size>()
  for at in first..end {
    invariant every done in 0..at {
      each = @south_to_north[done]
      if each.source.reach() <= @usual_reach and could_be_one(seeker, position, each.source) {
        found.has(each.id)
      }
    }

    listed = @south_to_north[at]
    if listed.source.reach() > @usual_reach { continue }
    if could_be_one(seeker, position, listed.source) { found.push(listed.id) }
  }

  for at, listed in @outsized {
    invariant every each in @south_to_north {
      if each.source.reach() <= @usual_reach and could_be_one(seeker, position, each.source) {
        found.has(each.id)
      }
    }

    invariant every done in 0..at {
      if could_be_one(seeker, position, @outsized[done].source) { found.has(@outsized[done].id) }
    }

    if could_be_one(seeker, position, listed.source) { found.push(listed.id) }
  }

  found
}

pub fn could_be_one(seeker: Source, position: Position, other: Source) -> Bool {
  spec distance = sky.separation(position, other.position)
  claim result
    == (distance * distance <= 25 * (seeker.sigma * seeker.sigma + other.sigma * other.sigma)
      or distance <= seeker.radius
      or distance <= other.radius)
  claim if result {
    (other.position.dec - position.dec).abs() <= seeker.reach() + other.reach()
  }

  // Most pairs are ruled out without any trigonometry.
  if sky.least_separation(position, other.position) > seeker.reach() + other.reach() {
    return false
  }

  source.is_plausible(seeker, other, sky.separation(position, other.position))
}

// The ids of the sources whose errors would let them be within `distance` of `seeker`.
pub fn Finder.within(self, seeker: Source, distance: Int) -> List<Size> {
  (first, end) = @strip(seeker.position, distance + seeker.reach() + @usual_reach)
  var found = List<Size>()
  for listed in @south_to_north[first..end] {
    if listed.source.reach() > @usual_reach { continue }
    if could_be_within(seeker, listed.source, distance) { found.push(listed.id) }
  }

  found + @outsized.filter(it => could_be_within(seeker, it.source, distance)).map(it => it.id)
}

fn could_be_within(a: Source, b: Source, distance: Int) -> Bool {
  // Most pairs are ruled out without any trigonometry.
  sky.least_separation(a.position, b.position) <= distance + a.reach() + b.reach()
    and F64(sky.separation(a.position, b.position) - distance)
      <= F64(source.plausible_sigmas) * source.combined_sigma(a, b)
}

// A strip of latitude goes all the way round the sky, so the wrap needs no special care.
pub fn Finder.strip(self, position: Position, half_width: Int) -> (Size, Size) {
  require half_width >= 0
  claim result.0 <= result.1 <= @south_to_north.size
  claim every at, listed in @south_to_north {
    (result.0 <= at < result.1) == ((dec(listed) - position.dec).abs() <= half_width)
  }

  first = @south_to_north.partition_point(listed => dec(listed) < position.dec - half_width)
  end = @south_to_north.partition_point(listed => dec(listed) <= position.dec + half_width)
  (first, end)
}
