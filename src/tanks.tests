// Days with large tanks and little water, through the real main.
import server/scenarios
import ./samples { edited, file_with, with_water }
import ./transcripts { expect_plan, expect_rehearsal }

with scenarios

const big = `{"name": "Big", "grams": 800000}`
const middle = `{"name": "Middle", "grams": 600000}`

// The example's mill with only Ridge, 300 L of water, and more tanks listed after its own.
fn ridge_alone(spring: Int, tanks: [Str]) -> Text {
  file = file_with(`{"name": "Ridge", "variety": "Caturra", "grams": 662500, "picked": "11:00"}`)
  edited(with_water(file, litres: 300, spring: spring), "250000 }", "250000 }, {tanks.join(", ")}")
}

test "a lot that can't be planned with the largest tank is pulped without it" {
  typed = """
    plan
    at 15:55
    pulped 1
    at 19:00
    pulped 2

    """
  shown = """
    Plan at Jan 06 14:00, with 300 L of water and a spring of 80 L an hour:
    Batch  Tank  Pulp          Wash          Coffee
    -      T1    Jan 06 15:15  Jan 07 07:55  400 kg of Ridge (Caturra)
    -      T2    Jan 06 18:33  Jan 07 11:06  262.5 kg of Ridge (Caturra)
    [Jan 06 15:15] PULP 400 kg of Ridge (Caturra) into T1, using 400 L. Then type: pulped 1
    [Jan 06 15:55] Batch 1 was pulped at Jan 06 15:55. Its washing turn: Jan 07 07:55.
    [Jan 06 18:33] PULP 262.5 kg of Ridge (Caturra) into T2, using 263 L. Then type: pulped 2
    [Jan 06 19:00] Batch 2 was pulped at Jan 06 19:00. Its washing turn: Jan 07 11:06.
    Record so far, at Jan 06 19:00
    Ridge: 662.5 kg of Caturra, picked Jan 06 11:00
      400 kg in batch 1, tank T1
        pulped Jan 06 15:55, still in the tank, fermented 3h05m
      262.5 kg in batch 2, tank T2
        pulped Jan 06 19:00, still in the tank, fermented 0m
    Overlong fermentation: none

    """
  expect_rehearsal(ridge_alone(80, [big]), typed, shown, exit_code: 3)
}

test "only as many sizes are left out as have to be" {
  shown = """
    Plan at Jan 06 14:00, with 300 L of water and a spring of 80 L an hour:
    Batch  Tank    Pulp          Wash          Coffee
    -      Middle  Jan 06 17:45  Jan 07 10:45  600 kg of Ridge (Caturra)
    -      T3      Jan 06 18:45  Jan 07 11:30  62.5 kg of Ridge (Caturra)

    """
  expect_plan(ridge_alone(80, [big, middle]), shown)
}

test "the largest tank is used if there's water for it" {
  shown = """
    Plan at Jan 06 14:00, with 300 L of water and a spring of 100 L an hour:
    Batch  Tank  Pulp          Wash          Coffee
    -      Big   Jan 06 17:38  Jan 07 10:45  662.5 kg of Ridge (Caturra)

    """
  expect_plan(ridge_alone(100, [big]), shown)
}

test "a tank that's larger than the reservoir can wash is filled in part, and used again" {
  var file =
    file_with(`{"name": "Ridge", "variety": "Caturra", "grams": 400000, "picked": "11:00"}`)
  file = edited(file, `"pulp_within": "8h"`, `"pulp_within": "24h"`)
  file = edited(file, `"reservoir_litres": 2000`, `"reservoir_litres": 600`)
  for tank in [`{ "name": "T2", "grams": 400000 }`, `{ "name": "T3", "grams": 250000 }`] {
    file = edited(file, ",\n    {tank}", "")
  }

  shown = """
    Plan at Jan 06 14:00, with 600 L of water and a spring of 120 L an hour:
    Batch  Tank  Pulp          Wash          Coffee
    -      T1    Jan 06 14:00  Jan 07 06:30  300 kg of Ridge (Caturra)
    -      T1    Jan 07 07:43  Jan 07 23:53  100 kg of Ridge (Caturra)

    """
  expect_plan(with_water(file, litres: 600, spring: 120), shown)
}
