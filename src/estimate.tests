test total {
  Reading {}, 100                             => :unmeasured
  Reading {}, 0                               => :unmeasured
  Reading { cycles_on: 25 }, 100              => :about(0)
  Reading { cycles_on: 25, counted: 10 }, 100 => :about(40)
  Reading { cycles_on: 3, counted: 2 }, 100   => :about(67)
  Reading { cycles_on: 1 << 61, counted: 1 << 60 }, 1 << 62 => :about(0x2000_0000_0000_0000)
}

test "the scaled total is shared out by samples" {
  reading = Reading {
    cycles_on: 50,
    counted: 40,
    samples: Map.of_pairs([(u16(3), 1), (u16(9), 3)]),
  }

  expect [0, 1, 3].map(samples => portion(reading, 10_000, samples).shown())
    == ["0", "2,000", "6,000"]
}

test "what isn't known isn't shown as zero" {
  expect portion(Reading {}, 100, 0).shown() == "unmeasured"
  expect portion(Reading { cycles_on: 50, counted: 40 }, 100, 0).shown() == "no samples"
}

test Estimate.share {
  :about(10), 1, 4  => :about(3)
  :about(10), 0, 4  => :about(0)
  :about(10), 0, 0  => :no_samples
  :unmeasured, 0, 0 => :unmeasured
}
