// What claims say about a list of positions in another list. None of this is compiled.

pub spec fn is_rising(positions: [Size]) -> Bool {
  every b, position in positions {
    every a in 0..b { positions[a] < position }
  }
}

pub spec fn are_below(positions: [Size], size: Int) -> Bool {
  every at in positions { at < size }
}
