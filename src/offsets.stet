// How far influence went along one axis, measured as if the opposite edges were joined.
import ./grid { Length }

// Each offset from a changed block to its cause, with the size of the grid where it was seen. That
// size counts the block as one cell, so that it's the sum of the two ways around.
pub type Offsets {
  seen: Set<(Length, Int)> = Set(),
  // The border that influence showed a need for, in grids that are large enough to test it.
  pub readonly tested: Extent = Extent {},
}
  claim every entry in @seen { -entry.0 < entry.1 < entry.0 }

pub fn Offsets.new() -> Offsets { Offsets {} }

// How far a cell looks toward the start of the axis, and toward its end.
pub data Extent { before: Size = 0, after: Size = 0 }

// Whether it takes in the cell at this offset, going either way around.
pub fn Extent.reaches(self, size: Length, offset: Int) -> Bool {
  [offset - size, offset, offset + size].any(way => -@before <= way <= @after)
}

pub spec fn Offsets.has(self, size: Int, offset: Int) -> Bool {
  opaque
  any entry in @seen { entry.0 == size and entry.1 == offset }
}

pub spec fn Offsets.includes(self, earlier: Offsets) -> Bool {
  every size: Int {
    every offset: Int {
      if earlier.has(size, offset) { @has(size, offset) }
    }
  }
}

// The limit is the widest border that the grid can test.
pub fn Offsets.add(edit self, size: Length, offset: Int, block: Length, limit: Size) {
  require -size < offset < size

  claim @has(size, offset) and @includes(old self)

  @seen.add((size, offset))

  way = shorter_way(size, offset)
  if way.abs() > limit { return }
  needed = min(way.abs().round_up(block), limit)
  if way < 0 {
    @tested.before = max(@tested.before, needed)
  } else {
    @tested.after = max(@tested.after, needed)
  }
}

// An extent that takes in every offset. A small grid can't tell three to the left from one to the
// right, so an offset is measured the shorter way only if larger grids don't account for it.
pub fn Offsets.around(self) -> Extent {
  claim every size: Length {
    every offset: Int {
      if @has(size, offset) { result.reaches(size, offset) }
    }
  }

  var extent = Extent {}, done = Int.max_value()
  while @largest_size_below(done) is some(next) {
    invariant every entry in @seen {
      if entry.0 >= done { extent.reaches(entry.0, entry.1) }
    }

    decreases done

    known = extent
    for (size, offset) in @seen {
      if size != next or known.reaches(size, offset) { continue }
      way = shorter_way(size, offset)
      extent = Extent { before: max(extent.before, -way), after: max(extent.after, way) }
    }

    done = next
  }

  extent
}

fn Offsets.largest_size_below(self, limit: Int) -> Length? {
  claim (result else 0) < max(limit, 1)
  claim every entry in @seen { entry.0 >= limit or entry.0 <= (result else 0) }

  var largest: Length? = none
  for (size, _) in @seen {
    if (largest else 0) < size < limit { largest = size }
  }

  largest
}

fn shorter_way(size: Length, offset: Int) -> Int {
  require -size < offset < size

  // It leads to the same cell, and goes at most halfway around.
  claim result == offset or result == offset - size or result == offset + size
  claim -size <= 2 * result <= size

  if 2 * offset > size {
    offset - size
  } else if 2 * offset < -size {
    offset + size
  } else {
    offset
  }
}
