// The rule against overwriting. Without --replace, an ingest may only store a capture over one that
// has the same samples and signal names. The thresholds, the hysteresis and the cuts between chunks
// may differ.
import error
import chunks/store { Capture, Name }
import index/tiling { Index }

// Returns the index that a new one has to match, or none if anything may be stored.
pub fn protected_index(capture: Capture, may_replace: Bool) -> Index? {
  if may_replace { return none }
  capture.index() catch store.Problem.no_capture(_) { none }
}

pub fn check(name: Name, protected: Index?, built: Index) {
  stored = protected else return
  if built.samples_hash != stored.samples_hash {
    fail error.other("the capture {name} has other samples. To overwrite it, add --replace")
  }

  if built.signal_names() != stored.signal_names() {
    fail error.other("the capture {name} has other signal names. To overwrite it, add --replace")
  }
}
