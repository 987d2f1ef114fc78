// What a profiler would conclude from a counter's reading and the clock. It never sees the truth.

import ./counter { Reading }

pub type Estimate =
  | unmeasured  // The event never had a turn on a counter.
  | no_samples  // It was counted, but nothing says where it happened.
  | about(Int)

// What the report says of an event's total.
pub spec fn total_text(reading: Reading, elapsed_cycles: Int) -> [u8] {
  if reading.cycles_on <= 0 { return "unmeasured" }
  decimal_with_commas(nearest(reading.counted * elapsed_cycles, reading.cycles_on))
}

// What the report says of the instructions that got this many of the reading's samples.
pub spec fn portion_text(reading: Reading, elapsed_cycles: Int, samples: Int) -> [u8] {
  all_samples = reading.samples.values().sum()
  if reading.cycles_on <= 0 { return "unmeasured" }
  if all_samples <= 0 { return "no samples" }
  decimal_with_commas(portion_count(reading, elapsed_cycles, samples))
}

// The number that the report and the CSV both give for them.
pub spec fn portion_count(reading: Reading, elapsed_cycles: Int, samples: Int) -> Int {
  require reading.cycles_on > 0, reading.samples.values().sum() > 0

  whole = nearest(reading.counted * elapsed_cycles, reading.cycles_on)
  nearest(whole * samples, reading.samples.values().sum())
}

spec fn nearest(numerator: Int, denominator: Int) -> Int {
  require denominator > 0

  (2 * numerator + denominator) / (2 * denominator)
}

// Supposes that the event went on at the same rate while it was off the counters.
pub fn total(reading: Reading, elapsed_cycles: Int) -> Estimate {
  require 0 <= reading.counted <= reading.cycles_on <= elapsed_cycles

  claim result.shown() == total_text(reading, elapsed_cycles)
  claim (result is :unmeasured) == (reading.cycles_on == 0)
  claim if reading.cycles_on > 0 {
    result is :about(count)
      and -reading.cycles_on
        <= 2 * (count * reading.cycles_on - reading.counted * elapsed_cycles)
        <= reading.cycles_on
  }

  // Scaling never hides an event that was counted, or changes a count that covers the whole run.
  claim if result is :about(count) {
    count >= reading.counted and (reading.cycles_on < elapsed_cycles or count == reading.counted)
  }

  if reading.cycles_on == 0 { return :unmeasured }
  :about(fraction_of(elapsed_cycles, reading.counted, reading.cycles_on))
}

// The sampled side of a profile. Counting a reading's samples takes a pass over them, so that's
// done once, here, and not for each instruction.
pub type Sampled {
  pub readonly reading: read Reading,
  pub readonly elapsed_cycles: Int,
  pub readonly total: Estimate,
  pub readonly sample_count: Int,
}
  claim 0 <= @reading.counted <= @reading.cycles_on <= @elapsed_cycles
  claim @total == total(@reading, @elapsed_cycles)
  claim @sample_count == @reading.samples.values().sum()

pub fn Sampled.new(reading: Reading, elapsed_cycles: Int) -> Sampled {
  claim identical(result.reading, reading) and result.elapsed_cycles == elapsed_cycles

  Sampled {
    reading,
    elapsed_cycles,
    total: total(reading, elapsed_cycles),
    sample_count: reading.sample_count(),
  }
}

// Estimates the events caused by the instructions that got this many of the reading's samples.
pub fn Sampled.portion(self, samples: Int) -> Estimate {
  spec all_samples = @reading.samples.values().sum()
  claim result.shown() == portion_text(@reading, @elapsed_cycles, samples)
  claim (result is :unmeasured) == (@reading.cycles_on == 0)
  claim (result is :no_samples) == (@reading.cycles_on > 0 and all_samples == 0)
  claim if result is :about(count) {
    @total is :about(whole)
      and -all_samples <= 2 * (count * all_samples - whole * samples) <= all_samples
  }

  // No instruction is blamed without a sample, or for more than there was in all.
  claim if result is :about(count) and @total is :about(whole) {
    0 <= count <= whole and (samples > 0 or count == 0)
  }

  :about(whole) = @total else return @total
  if @sample_count == 0 { return :no_samples }
  :about(fraction_of(whole, samples, @sample_count))
}

fn fraction_of(whole: Int, numerator: Int, denominator: Int) -> Int {
  require whole >= 0, 0 <= numerator <= denominator, denominator >= 1

  claim result == nearest(whole * numerator, denominator)

  whole.mul_div(numerator, denominator, :half_up) else never
}

pub fn Estimate.shown(self) -> Text {
  claim if self is :unmeasured { result == "unmeasured" }
  claim if self is :no_samples { result == "no samples" }
  claim if self is :about(count) { result == decimal_with_commas(count) }

  match self {
    :unmeasured => "unmeasured"
    :no_samples => "no samples"
    :about(count) => count.with_commas()
  }
}
