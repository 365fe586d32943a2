// Rehearsals in which the washing turns change, through the real main.
import server/scenarios
import ./samples { example_file, file_with, with_water }
import ./transcripts { expect_rehearsal }

with scenarios

test "two batches that swap turns as a third is ordered are both told" {
  typed = """
    withdraw Gate
    withdraw Hollow
    weigh Ridge 400
    at 14:40
    pulped 1
    at 14:59
    pulped 2
    at 22:00
    lot Late, Caturra, 400, 22:00
    at 22:40
    pulped 3
    at 06:00
    water 300
    spring 80
    at 07:13
    washed 2

    """
  shown = """
    [Jan 06 14:00] Holding 300 kg of Hollow: not enough drying space.
    [Jan 06 14:00] PULP 400 kg of Ridge (Caturra) into T1, using 400 L. Then type: pulped 1
    [Jan 06 14:00] Withdrew 90 kg of Gate.
    [Jan 06 14:00] Withdrew 300 kg of Hollow.
    [Jan 06 14:00] Ridge weighs 400 kg (was 662.5 kg).
    [Jan 06 14:40] Batch 1 was pulped at Jan 06 14:40. Its washing turn: Jan 07 06:40.
    [Jan 06 14:40] PULP 180.25 kg of Creek (Geisha) into T3, using 181 L. Then type: pulped 2
    [Jan 06 14:59] Batch 2 was pulped at Jan 06 14:59. Its washing turn: Jan 07 07:10.
    [Jan 06 22:00] Added 400 kg of Late (Caturra), picked Jan 06 22:00. Its pulping turn: Jan 06 22:00.
    [Jan 06 22:00] PULP 400 kg of Late (Caturra) into T2, using 400 L. Then type: pulped 3
    [Jan 06 22:40] Batch 3 was pulped at Jan 06 22:40. Its washing turn: Jan 07 14:40.
    [Jan 07 06:00] The reservoir has 300 L.
    [Jan 07 06:00] Revised washing turn for batch 1: Jan 07 10:10 (was Jan 07 06:40).
    [Jan 07 06:00] Revised washing turn for batch 2: Jan 07 13:11, overlong by 2h26m (was Jan 07 07:10).
    [Jan 07 06:00] Revised washing turn for batch 3: Jan 07 19:51, overlong by 1h41m (was Jan 07 14:40).
    [Jan 07 06:00] The spring gives 80 L an hour.
    [Jan 07 06:00] Revised washing turn for batch 1: Jan 08 02:46, overlong by 16h36m (was Jan 07 10:10).
    [Jan 07 06:00] Revised washing turn for batch 2: Jan 07 06:59 (was Jan 07 13:11, overlong by 2h26m).
    [Jan 07 06:00] Revised washing turn for batch 3: Jan 07 16:46 (was Jan 07 19:51, overlong by 1h41m).
    [Jan 07 06:59] WASH 180.25 kg of Creek (Geisha) in T3, using 361 L. Then type: washed 2
    [Jan 07 06:59] Revised washing turn for batch 1: Jan 07 16:46, overlong by 6h36m (was Jan 08 02:46, overlong by 16h36m).
    [Jan 07 06:59] Revised washing turn for batch 3: Jan 08 02:46, overlong by 8h36m (was Jan 07 16:46).
    [Jan 07 07:13] Batch 2 was washed at Jan 07 07:13.
    [Jan 07 07:13] SPREAD 180.25 kg of Creek (Geisha) on Patio (180.25 kg). Then type: spread 2
    Record so far, at Jan 07 07:13
    Ridge: 400 kg of Caturra, picked Jan 06 11:00
      weighed Jan 06 14:00, was 662.5 kg
      400 kg in batch 1, tank T1
        pulped Jan 06 14:40, still in the tank, fermented 16h33m
    Creek: 180.25 kg of Geisha, picked Jan 06 12:00
      180.25 kg in batch 2, tank T3
        pulped Jan 06 14:59, washed Jan 07 07:13, fermented 16h14m
        batch being spread on Patio (180.25 kg)
    Gate: 90 kg of Caturra, picked Jan 06 12:30
      90 kg not pulped: withdrawn
    Hollow: 300 kg of Bourbon, picked Jan 06 13:00
      300 kg not pulped: withdrawn
    Late: 400 kg of Caturra, picked Jan 06 22:00
      added Jan 06 22:00
      400 kg in batch 3, tank T2
        pulped Jan 06 22:40, still in the tank, fermented 8h33m
    Overlong fermentation: none

    """
  expect_rehearsal(example_file, typed, shown, exit_code: 3)
}

test "a reservoir that runs dry during a washing is empty, and no less, as that ends" {
  typed = """
    at 14:40
    pulped 1
    at 15:16
    pulped 2
    at 15:35
    pulped 3
    at 06:50
    water 0
    spring 60
    at 07:10
    washed 1
    spread 1
    at 18:55

    """
  shown = """
    [Jan 06 14:00] Holding 300 kg of Hollow: not enough drying space.
    [Jan 06 14:00] PULP 400 kg of Ridge (Caturra) into T1, using 400 L. Then type: pulped 1
    [Jan 06 14:40] Batch 1 was pulped at Jan 06 14:40. Its washing turn: Jan 07 06:40.
    [Jan 06 14:40] PULP 262.5 kg of Ridge + 90 kg of Gate (Caturra) into T2, using 353 L. Then type: pulped 2
    [Jan 06 15:16] Batch 2 was pulped at Jan 06 15:16. Its washing turn: Jan 07 07:16.
    [Jan 06 15:16] PULP 180.25 kg of Creek (Geisha) into T3, using 181 L. Then type: pulped 3
    [Jan 06 15:35] Batch 3 was pulped at Jan 06 15:35. Its washing turn: Jan 07 07:43.
    [Jan 06 21:00] Leaving 300 kg of Hollow: not enough drying space.
    [Jan 07 06:40] WASH 400 kg of Ridge (Caturra) in T1, using 800 L. Then type: washed 1
    [Jan 07 06:50] The reservoir has 0 L.
    [Jan 07 06:50] Revised washing turn for batch 2: Jan 07 16:03, overlong by 5h14m (was Jan 07 07:16).
    [Jan 07 06:50] Revised washing turn for batch 3: Jan 07 10:11 (was Jan 07 07:43).
    [Jan 07 06:50] The spring gives 60 L an hour.
    [Jan 07 06:50] Revised washing turn for batch 2: Jan 07 18:55, overlong by 8h06m (was Jan 07 16:03, overlong by 5h14m).
    [Jan 07 06:50] Revised washing turn for batch 3: Jan 08 00:56, overlong by 13h35m (was Jan 07 10:11).
    [Jan 07 07:10] Batch 1 was washed at Jan 07 07:10.
    [Jan 07 07:10] SPREAD 400 kg of Ridge (Caturra) on Patio (400 kg). Then type: spread 1
    [Jan 07 07:10] Batch 1 was spread at Jan 07 07:10.
    [Jan 07 11:17] OVERLONG: batch 2 has fermented for more than 20h00m.
    [Jan 07 11:36] OVERLONG: batch 3 has fermented for more than 20h00m.
    [Jan 07 18:55] WASH 262.5 kg of Ridge + 90 kg of Gate (Caturra) in T2, using 705 L. Then type: washed 2
    Record so far, at Jan 07 18:55
    Ridge: 662.5 kg of Caturra, picked Jan 06 11:00
      400 kg in batch 1, tank T1
        pulped Jan 06 14:40, washed Jan 07 07:10, fermented 16h30m
        batch spread Jan 07 07:10 on Patio (400 kg)
      262.5 kg in batch 2, tank T2, shared with Gate
        pulped Jan 06 15:16, being washed, fermented 27h39m, OVERLONG by 7h39m
    Creek: 180.25 kg of Geisha, picked Jan 06 12:00
      180.25 kg in batch 3, tank T3
        pulped Jan 06 15:35, still in the tank, fermented 27h20m, OVERLONG by 7h20m
    Gate: 90 kg of Caturra, picked Jan 06 12:30
      90 kg in batch 2, tank T2, shared with Ridge
        pulped Jan 06 15:16, being washed, fermented 27h39m, OVERLONG by 7h39m
    Hollow: 300 kg of Bourbon, picked Jan 06 13:00
      300 kg not pulped: not enough drying space
    Overlong fermentation:
      Batch 2, by 7h39m: 262.5 kg of Ridge + 90 kg of Gate (Caturra)
      Batch 3, by 7h20m: 180.25 kg of Creek (Geisha)

    """
  expect_rehearsal(example_file, typed, shown, exit_code: 3)
}

test "with a dry spring, a litre too few holds a lot's rest, and then takes a batch's turn" {
  typed = """
    at 14:10
    water 1499
    at 14:40
    pulped 1
    water 799
    at 15:00
    water 1100

    """
  shown = """
    [Jan 06 14:00] PULP 400 kg of Ridge (Caturra) into T1, using 400 L. Then type: pulped 1
    [Jan 06 14:10] The reservoir has 1499 L.
    [Jan 06 14:10] Holding 100 kg of Ridge: not enough water.
    [Jan 06 14:40] Batch 1 was pulped at Jan 06 14:40. Its washing turn: Jan 07 06:40.
    [Jan 06 14:40] The reservoir has 799 L.
    [Jan 06 14:40] Revised washing turn for batch 1: no water in sight (was Jan 07 06:40).
    [Jan 06 15:00] The reservoir has 1100 L.
    [Jan 06 15:00] Revised washing turn for batch 1: Jan 07 06:40 (was no water in sight).
    [Jan 06 15:00] Ridge is back in the plan.
    [Jan 06 15:00] PULP 100 kg of Ridge (Caturra) into T3, using 100 L. Then type: pulped 2
    Record so far, at Jan 06 15:00
    Ridge: 500 kg of Caturra, picked Jan 06 11:00
      400 kg in batch 1, tank T1
        pulped Jan 06 14:40, still in the tank, fermented 20m
      100 kg in batch 2, tank T3
        being pulped since Jan 06 15:00
    Overlong fermentation: none

    """
  file = file_with(`{"name": "Ridge", "variety": "Caturra", "grams": 500000, "picked": "11:00"}`)
  expect_rehearsal(with_water(file, litres: 1500, spring: 0), typed, shown, exit_code: 3)
}
