// Why a sum over a place's addresses is the same as one over the steps or samples that are there.

part of explanation

proof fn truth_adds_up(truth: Truth, steps: [Step], event: Event, place: Place, end: Int) {
  require truth.is_profile_of(steps) and place.first <= end <= truth.rows.size

  claim truth.rows[place.first..end].sum(row => row[Int(event)])
    == steps.sum(step => if place.first <= step.address < end { Int(step.count(event)) } else { 0 })

  if end > place.first { truth_adds_up(truth, steps, event, place, end - 1) }
}

proof fn samples_add_up(past: History, reading: Reading, place: Place, end: Int) {
  require past.is_tallied_in(reading) and place.first <= end <= place.last + 1

  claim range_list(place.first, end).sum(at => reading.samples.get(Address.wrap(at)) else 0)
    == past.samples.count(sample => place.first <= sample.address < end)

  if end > place.first { samples_add_up(past, reading, place, end - 1) }
}

proof fn samples_are_traced(found: Ledger, reading: Reading, event: Event) {
  claim every past: History {
    if past.is_tallied_in(reading) and past.is_kept_in(found, event) {
      samples_in(reading, found.place) == ledger.total(found.came_from)
    }
  }

  prove every past: History {
    if past.is_tallied_in(reading) {
      samples_in(reading, found.place)
        == past.samples.count(sample => history.is_in(found.place, sample.address))
    }
  } by {
    if past.is_tallied_in(reading) {
      samples_add_up(past, reading, found.place, found.place.last + 1)
    }
  }
}
