// The lemmas behind the encoding's claims.
part of encoding

proof fn run_is_in_place(gaps: [Int], run_lengths: [Size], run: Int) {
  require gaps.size == run_lengths.size, 0 <= run < gaps.size
  claim run_lengths[..run].sum() + run_lengths[run] <= run_lengths.sum()
  claim every at in run_lengths[..run].sum()..run_lengths[..run].sum() + run_lengths[run] {
    expanded(gaps, run_lengths)[at] == gaps[run]
  }

  last = gaps.size - 1
  if run < last { run_is_in_place(gaps[..last], run_lengths[..last], run) }
}
