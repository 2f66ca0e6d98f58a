// The hash by which an ingest knows whether a capture has the same samples as the stored one.
import xxh
import waveform/times { Time }
import waveform/volts { Voltage }

// Careful: every stored index has this hash, so it's part of the file format. It's XXH64, with a
// seed of 0, of each sample's time in 8 bytes and then its voltages in 2 each, all little-endian.
// If those bytes changed, no stored capture could be ingested again without --replace. No proof
// would notice, but end_to_end/old_captures.tests would.
internal type SampleHasher { state: xxh.Xxh64 = xxh.Xxh64.new(), row: List<u8> = [] }

internal fn SampleHasher.new() -> SampleHasher { SampleHasher {} }

internal fn SampleHasher.add(edit self, time: Time, voltages: [Voltage]) {
  @row.clear()
  @row.put_le64(u64.wrap(time))
  for voltage in voltages { @row.put_le16(voltage) }
  @state.add(@row)
}

internal fn SampleHasher.digest(self) -> u64 { @state.digest() }
