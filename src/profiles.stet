// One event's sampled profile beside its exact one. TOTALS, the profile tables and the CSV all read
// their numbers from this.

import ./counter { Reading }
import ./estimate { Sampled }
import ./events { Event }
import ./isa { Address }
import ./session { Outcome }
import ./truth { Truth }

pub data Profile { event: Event, truth: read Truth, total_caused: Int, sampled: Sampled }

pub spec fn Profile.is_from(self, outcome: Outcome) -> Bool {
  identical(@truth, outcome.truth)
    and @total_caused == events.count_in(outcome.steps, @event)
    and identical(@sampled.reading, outcome.shown_reading(@event))
    and outcome.fits(@sampled.reading, @event)
    and @sampled.elapsed_cycles == outcome.elapsed_cycles
}

// Returns the profile from the trial that's shown.
pub fn Profile.new(outcome: Outcome, event: Event) -> Profile {
  claim result.event == event and result.is_from(outcome)

  proof truth.total_is_exact(outcome.truth, outcome.steps, event)
  Profile {
    event,
    truth: outcome.truth,
    total_caused: outcome.truth.total(event),
    sampled: Sampled(outcome.shown_reading(event), outcome.elapsed_cycles),
  }
}

// One instruction's part in a profile.
pub data Suspect { address: Address, caused: Int, samples: Int }

pub spec fn Suspect.is_from(self, truth: Truth, event: Event, reading: Reading) -> Bool {
  @address < truth.rows.size
    and @caused == truth.rows[@address][Int(event)]
    and @samples == (reading.samples.get(@address) else 0)
}

pub fn Profile.at(self, address: Address) -> Suspect {
  Suspect {
    address,
    caused: @truth.count(@event, address),
    samples: @sampled.reading.samples.get(address) else 0,
  }
}

// Returns each instruction that caused the event or was blamed for it, by address.
pub fn Profile.suspects(self) -> List<Suspect> {
  claim every suspect in result { suspect.is_from(@truth, @event, @sampled.reading) }
  claim result.sum(suspect => suspect.caused) == @truth.total(@event)

  // No instruction that was blamed is left out, however innocent it is.
  claim every address in 0..@truth.rows.size {
    if @sampled.reading.samples.get(Address.wrap(address)) is some(samples) and samples > 0 {
      result.any(suspect => suspect.address == address)
    }
  }

  var suspects = List<Suspect>()
  for address in 0..@truth.rows.size {
    suspect = @at(Address(address))
    if suspect.caused != 0 or suspect.samples > 0 { suspects.push(suspect) }
  }

  suspects
}
