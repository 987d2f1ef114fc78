test "events add up by address, across batches" {
  load = Step { address: 2, counts: [42, 1, 1, 0, 1, 0, 0], is_locked: true }
  branch = Step { address: 0, counts: [13, 1, 0, 0, 0, 1, 1], is_locked: false }
  var truth = Truth(3)
  truth.record([load, branch])
  truth.record([])
  truth.record([load])

  expect Event.all.map(event => truth.total(event)) == [97, 3, 2, 0, 2, 1, 1]
  expect [u16(0), 1, 2].map(address => truth.count(:cycles, address)) == [13, 0, 84]
}
