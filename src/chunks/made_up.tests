// Small captures for tests, of two signals whose threshold is 2 V.
import waveform/settling { Band }
import waveform/volts { Voltage }
import ./cutting { Chunk, Cutter }

// With so few values, samples often sit on the threshold, and edges often share a time.
pub type Gap = Int where 1 <= it <= 5
pub type Volts = Int where 0 <= it <= 4
pub type ChunkSize = Int where 1 <= it <= 6

pub data Step { gap: Gap, volts: [Volts; 2] }
pub type Steps = List<Step> where it.size > 0

fn voltages(values: [Volts]) -> List<Voltage> {
  values.map(value => volts.parse("{value}") else panic("it's in range"))
}

pub fn cut_up(steps: [Step], max_samples: Int, hysteresis: Volts = 0) -> List<Chunk> {
  band = Band { threshold: 2 << 24, hysteresis: hysteresis << 24 }
  var time: Int = steps[0].gap, chunks = List<Chunk>()
  var cutter = Cutter([band, band], max_samples, time, voltages(steps[0].volts))
  for step in steps[1..] {
    time += step.gap
    progress = cutter.add(time, voltages(step.volts))
    for signal in progress.withdrawn {
      edit chunk = chunks.last_where(chunk => chunk.edges[signal].size > 0) else panic("no edge")
      _ = chunk.edges[signal].pop()
    }

    if progress.full is some(full) { chunks.push(full) }
  }

  chunks + [cutter.finish()]
}
