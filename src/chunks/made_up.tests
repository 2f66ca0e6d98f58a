// Small captures for tests, of two signals whose threshold is 2 V.
import waveform/volts { Voltage }
import ./cutting { Chunk, Cutter }

// With so few values, samples often sit on the threshold, and edges often share a time.
pub type Gap = Int where 1 <= it <= 5
pub type Volts = Int where 0 <= it <= 4
pub type ChunkSize = Int where 1 <= it <= 6

pub data Step { gap: Gap, volts: [Volts; 2] }
pub type Steps = List<Step> where it.size > 0

fn voltages(values: [Volts]) -> List<Voltage> {
  values.map(value => volts.parse("{value}") else panic("it's in range"))
}

pub fn cut_up(steps: [Step], max_samples: Int) -> List<Chunk> {
  var time: Int = steps[0].gap, chunks = List<Chunk>()
  var cutter = Cutter(voltages([2, 2]), max_samples, time, voltages(steps[0].volts))
  for step in steps[1..] {
    time += step.gap
    if cutter.add(time, voltages(step.volts)) is some(full) { chunks.push(full) }
  }

  chunks + [cutter.finish()]
}
