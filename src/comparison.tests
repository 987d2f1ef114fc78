import ./scenes { misses_from }

fn compare(rows: [(Int, Int)]) -> Comparison {
  (truth, reading) = misses_from(rows)
  Comparison(truth, :misses, reading)
}

test "the top has the leaders of both profiles, and the others have the rest" {
  (top, others) = compare([(5, 1), (0, 0), (0, 8), (90, 0), (5, 1)]).split_top(2)
  expect top.map(suspect => suspect.address) == [2, 3]
  expect others.map(suspect => suspect.address) == [0, 4]
}

test "with no samples, the top goes by the truth" {
  (top, _) = compare([(5, 0), (9, 0)]).split_top(1)
  expect top == [Suspect { address: 1, caused: 9, samples: 0 }]
}

fn blamed_and_culprit(rows: [(Int, Int)]) -> (Address, Address)? {
  compare(rows).mistake().map(mistake => (mistake.blamed.address, mistake.culprit.address))
}

test "only a clear mistake is called one" {
  expect blamed_and_culprit([(9, 1), (1, 5)]) == (1, 0)
  expect blamed_and_culprit([(9, 5), (1, 1)]) is none
  expect blamed_and_culprit([(1, 5), (9, 5), (1, 5)]) is none
  expect blamed_and_culprit([(4, 0), (4, 5), (4, 0)]) is none
  expect blamed_and_culprit([(1002, 0), (1000, 5)]) is none
  expect blamed_and_culprit([(1003, 0), (1000, 5)]) == (1, 0)
  expect blamed_and_culprit([(1, 0), (9, 0)]) is none
  expect blamed_and_culprit([]) is none
}
