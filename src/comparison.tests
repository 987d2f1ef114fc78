import ./events { Step }

// Makes a truth and a reading of misses from what each address caused, and its samples.
fn profiles(rows: [(Int, Int)]) -> (Truth, Reading) {
  var truth = Truth(rows.size), reading = Reading {}
  for at, (caused, samples) in rows {
    miss = Step { address: u16(at), counts: [42, 1, 1, 0, 1, 0, 0], is_locked: false }
    truth.record(List.filled(caused, miss))
    if samples > 0 { reading.samples[u16(at)] = samples }
  }

  (truth, reading)
}

fn compare(rows: [(Int, Int)]) -> Comparison {
  (truth, reading) = profiles(rows)
  Comparison(truth, :misses, reading)
}

test "the top has the leaders of both profiles, and the others have the rest" {
  (top, others) = compare([(5, 1), (0, 0), (0, 8), (90, 0), (5, 1)]).split_top(2)
  expect top.map(suspect => suspect.address) == [2, 3]
  expect others.map(suspect => suspect.address) == [0, 4]
}

test "with no samples, the top goes by the truth" {
  (top, _) = compare([(5, 0), (9, 0)]).split_top(1)
  expect top == [Suspect { address: 1, caused: 9, samples: 0 }]
}

fn blamed_and_culprit(rows: [(Int, Int)]) -> (Address, Address)? {
  compare(rows).mistake().map(mistake => (mistake.blamed.address, mistake.culprit.address))
}

test "only a clear mistake is called one" {
  expect blamed_and_culprit([(9, 1), (1, 5)]) == (1, 0)
  expect blamed_and_culprit([(9, 5), (1, 1)]) is none
  expect blamed_and_culprit([(1, 5), (9, 5), (1, 5)]) is none
  expect blamed_and_culprit([(4, 0), (4, 5), (4, 0)]) is none
  expect blamed_and_culprit([(1, 0), (9, 0)]) is none
  expect blamed_and_culprit([]) is none
}

test "the error is the share that's in the wrong place" {
  expect compare([(30, 3), (10, 1)]).error() == 0.0
  expect compare([(30, 1), (10, 1)]).error() == 0.25
  expect compare([(5, 9), (5, 0), (5, 0), (5, 0)]).error() == 0.75
  expect compare([(30, 0), (0, 4)]).error() == 1.0
  expect compare([(30, 0)]).error() == 1.0
}
