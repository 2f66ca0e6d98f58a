// A term for claims about positions in an index, whether of its chunks or of its signals.
pub module

// Each position is greater than all those before it, so none is repeated.
pub spec fn is_ascending(positions: [Size]) -> Bool {
  every later in 0..positions.size {
    every earlier in 0..later { positions[earlier] < positions[later] }
  }
}
