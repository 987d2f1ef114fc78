test total {
  Reading {}, 100                             => :unmeasured
  Reading {}, 0                               => :unmeasured
  Reading { cycles_on: 25 }, 100              => :about(0)
  Reading { cycles_on: 25, counted: 10 }, 100 => :about(40)
  Reading { cycles_on: 3, counted: 2 }, 100   => :about(67)
  Reading { cycles_on: 1 << 61, counted: 1 << 60 }, 1 << 62 => :about(0x2000_0000_0000_0000)
}

test "the scaled total is shared out by samples" {
  reading = Reading {
    cycles_on: 50,
    counted: 40,
    samples: Map.of_pairs([(u16(3), 1), (u16(9), 3)]),
  }

  expect [0, 1, 3].map(samples => Sampled(reading, 10_000).portion(samples).shown())
    == ["0", "2,000", "6,000"]
}

test "what isn't known isn't shown as zero" {
  expect Sampled(Reading {}, 100).portion(0).shown() == "unmeasured"
  expect Sampled(Reading { cycles_on: 50, counted: 40 }, 100).portion(0).shown() == "no samples"
}

test "a portion is rounded to the nearest event, and a half goes up" {
  ten = Reading { cycles_on: 10, counted: 10 }
  four_samples = Reading { ..ten, samples: Map.of_pairs([(u16(3), 1), (u16(9), 3)]) }
  expect Sampled(four_samples, 10).portion(1) == :about(3)
  expect Sampled(four_samples, 10).portion(0) == :about(0)
  expect Sampled(ten, 10).portion(0) == :no_samples
  expect Sampled(Reading {}, 10).portion(0) == :unmeasured
}
