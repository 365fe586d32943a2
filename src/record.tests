import ./crew { first_pulped, longest_ends_at, pulped_at, started, wash_turn }

// A lot is divided, its second portion shares a tank, and a third lot has no drying space. The
// first batch is washed in its last allowed minute, and the second is still being washed.
fn nearly_done() -> Worker {
  var state = first_pulped([("a", 600_001), ("a", 40_000), ("b", 500_000)])
  _ = state.step(pulped_at + 25, "pulped 2") + state.step(wash_turn)
  _ = state.step(longest_ends_at, "washed 1") + state.step(longest_ends_at + 10, "spread 1")
  state
}

test "the final record traces each portion, and lists what fermented too long" {
  var state = nearly_done()
  _ = state.step(longest_ends_at + 26, "washed 2") + state.step(longest_ends_at + 30, "spread 2")
  expect text(state) == """
    Final record, at Jan 01 21:10
    L1: 600.001 kg of a, picked Jan 01 00:00
      400 kg in batch 1, tank T1
        pulped Jan 01 00:40, washed Jan 01 20:40, fermented 20h00m
        batch spread Jan 01 20:50 on Patio (400 kg)
      200.001 kg in batch 2, tank T3, shared with L2
        pulped Jan 01 01:05, washed Jan 01 21:06, fermented 20h01m, OVERLONG by 1m
        batch spread Jan 01 21:10 on Patio (200 kg), Roof (40.001 kg)
    L2: 40 kg of a, picked Jan 01 00:00
      40 kg in batch 2, tank T3, shared with L1
        pulped Jan 01 01:05, washed Jan 01 21:06, fermented 20h01m, OVERLONG by 1m
        batch spread Jan 01 21:10 on Patio (200 kg), Roof (40.001 kg)
    L3: 500 kg of b, picked Jan 01 00:00
      500 kg not pulped: not enough drying space
    Overlong fermentation:
      Batch 2, by 1m: 200.001 kg of L1 + 40 kg of L2 (a)

    """
}

test "a batch that's still in its tank is overlong as soon as its limit has passed" {
  var state = nearly_done()
  expect text(state).starts_with("Record so far") and text(state).ends_with("fermentation: none\n")
  _ = state.step(longest_ends_at + 60)
  expect text(state).contains("being washed, fermented 20h35m, OVERLONG by 35m")
}

test "a portion that's waiting for its turn is in the record too" {
  state = started([("a", 500_000)])
  expect text(state).lines()[2..5] == [
    "  400 kg in batch 1, tank T1",
    "    being pulped since Jan 01 00:00",
    "  100 kg not pulped yet",
  ]
}

test "a batch that's overlong is listed before it's washed, and its time stops once it is" {
  var state = first_pulped([("a", 400_000)])
  _ = state.step(pulped_at, "spring 0") + state.step(pulped_at, "water 0")
  _ = state.step(longest_ends_at + 1)
  expect text(state).lines()[3..] == [
    "    pulped Jan 01 00:40, still in the tank, fermented 20h01m, OVERLONG by 1m",
    "Overlong fermentation:",
    "  Batch 1, by 1m: 400 kg of L1 (a)",
  ]

  _ = state.step(longest_ends_at + 10, "water 800")
    + state.step(longest_ends_at + 60, "washed 1 21:20")
  expect text(state).lines()[3..5] == [
    "    pulped Jan 01 00:40, washed Jan 01 21:20, fermented 20h40m, OVERLONG by 40m",
    "    batch being spread on Patio (400 kg)",
  ]
}
