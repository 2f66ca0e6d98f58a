// Writes stored samples as the CSV that an ingest reads.
import csv
import io
import chunks/store { Capture }
import index/tiling { Index }
import waveform/times { Span }
import waveform/volts

pub fn write_csv(capture: Capture, index: Index, span: Span, print: fn([u8]) fails io.Error) {
  var header = csv.Writer.for_programs(',', line_ending: :lf)
  header.write_cell("time")
  for signal in index.signals { header.write_cell(signal.name) }
  print(header.take_text())

  width = index.signals.size
  positions = index.overlapping(span)
  for entry in index.chunks[positions.start..positions.end] {
    samples = capture.read_samples(entry)
    for row, time in samples.times {
      if not span.contains(time) { continue }
      var line = times.format_number(time, :s)
      for voltage in samples.voltages[row * width..][..width] {
        line.add(",{volts.format(voltage)}")
      }

      line.push('\n')
      print(line)
    }
  }
}
