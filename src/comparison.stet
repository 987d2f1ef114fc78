// One event's sampled profile beside its exact one.

import ./counter { Reading }
import ./events { Event }
import ./isa { Address }
import ./percentage { Percentage, share }
import ./truth { Truth }

pub data Suspect { address: Address, caused: Int, samples: Int }

pub spec fn Suspect.is_from(self, truth: Truth, event: Event, reading: Reading) -> Bool {
  @address < truth.rows.size
    and @caused == truth.rows[@address][Int(event)]
    and @samples == (reading.samples.get(@address) else 0)
}

pub data Comparison {
  suspects: List<Suspect>,  // Each instruction that caused the event or was blamed, by address.
  total_caused: Int,
  total_samples: Int,
}

pub fn Comparison.new(truth: Truth, event: Event, reading: Reading) -> Comparison {
  claim every suspect in result.suspects { suspect.is_from(truth, event, reading) }
  claim result.suspects.sum(suspect => suspect.caused) == result.total_caused == truth.total(event)
  claim result.total_samples == reading.samples.values().sum()

  // No instruction that was blamed is left out, however innocent it is.
  claim every address in 0..truth.rows.size {
    if reading.samples.get(Address.wrap(address)) is some(samples) and samples > 0 {
      result.suspects.any(suspect => suspect.address == address)
    }
  }

  var suspects = List<Suspect>()
  for at in 0..truth.rows.size {
    address = Address(at)
    caused = truth.count(event, address)
    samples = reading.samples.get(address) else 0
    if caused != 0 or samples > 0 { suspects.push(Suspect { address, caused, samples }) }
  }

  Comparison { suspects, total_caused: truth.total(event), total_samples: reading.sample_count() }
}

// Returns those with the largest share of either profile, by address, and then all the others.
pub fn Comparison.split_top(self, count: Size) -> (List<Suspect>, List<Suspect>) {
  claim is_permutation(result.0 + result.1, @suspects)

  var top = @suspects.sorted_by(suspect => -@prominence(suspect))
  others = top.split_off(min(count, top.size))
  (top.sorted_by(suspect => suspect.address), others)
}

fn Comparison.prominence(self, suspect: Suspect) -> F64 {
  exact = share(suspect.caused, @total_caused)
  if @total_samples == 0 { exact } else { max(exact, share(suspect.samples, @total_samples)) }
}

pub data Mistake { blamed: Suspect, culprit: Suspect }

// Returns none unless the samples' leader caused a smaller share than another instruction did, as
// those are printed. A tie for the most samples is settled in the profiler's favor.
pub fn Comparison.mistake(self) -> Mistake? {
  blamed = try @suspects.max_by(suspect => (suspect.samples, suspect.caused))
  culprit = try @suspects.max_by(suspect => suspect.caused)
  if @caused_by(blamed) < @caused_by(culprit) { Mistake { blamed, culprit } } else { none }
}

pub fn Comparison.caused_by(self, suspect: Suspect) -> Percentage {
  percentage.of(suspect.caused, @total_caused)
}
