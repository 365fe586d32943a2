// Rehearsals in which the crew changes the day's lots, through the real main.
import server/scenarios
import ./samples { creek_alone, example_file, file_open_until, file_with, with_water }
import ./transcripts { expect_rehearsal }

with scenarios

test "a day that opens with no lots takes one in, and sees it to the beds" {
  typed = """
    at 14:20
    lot Top Field, Pink Bourbon, 85.5, 11:30
    at 14:29
    pulped 1
    at 06:36
    washed 1
    at 06:50
    spread 1

    """
  shown = """
    [Jan 06 14:20] Added 85.5 kg of Top Field (Pink Bourbon), picked Jan 06 11:30. Its pulping turn: Jan 06 14:20.
    [Jan 06 14:20] PULP 85.5 kg of Top Field (Pink Bourbon) into T3, using 86 L. Then type: pulped 1
    [Jan 06 14:29] Batch 1 was pulped at Jan 06 14:29. Its washing turn: Jan 07 06:29.
    [Jan 07 06:29] WASH 85.5 kg of Top Field (Pink Bourbon) in T3, using 171 L. Then type: washed 1
    [Jan 07 06:36] Batch 1 was washed at Jan 07 06:36.
    [Jan 07 06:36] SPREAD 85.5 kg of Top Field (Pink Bourbon) on Patio (85.5 kg). Then type: spread 1
    [Jan 07 06:50] Batch 1 was spread at Jan 07 06:50.
    Final record, at Jan 07 06:50
    Top Field: 85.5 kg of Pink Bourbon, picked Jan 06 11:30
      added Jan 06 14:20
      85.5 kg in batch 1, tank T3
        pulped Jan 06 14:29, washed Jan 07 06:36, fermented 16h07m
        batch spread Jan 07 06:50 on Patio (85.5 kg)
    Overlong fermentation: none

    """
  expect_rehearsal(file_open_until("18:00"), typed, shown, exit_code: 0)
}

test "an added lot takes the day's spelling of its variety, and shares a tank" {
  typed = """
    at 14:10
    lot Fence, caturra, 40, 13:30
    at 14:40
    pulped 1

    """
  shown = """
    [Jan 06 14:00] Holding 300 kg of Hollow: not enough drying space.
    [Jan 06 14:00] PULP 400 kg of Ridge (Caturra) into T1, using 400 L. Then type: pulped 1
    [Jan 06 14:10] Added 40 kg of Fence (Caturra), picked Jan 06 13:30. Its pulping turn: Jan 06 14:40.
    [Jan 06 14:40] Batch 1 was pulped at Jan 06 14:40. Its washing turn: Jan 07 06:40.
    [Jan 06 14:40] PULP 262.5 kg of Ridge + 90 kg of Gate + 40 kg of Fence (Caturra) into T2, using 393 L. Then type: pulped 2
    Record so far, at Jan 06 14:40
    Ridge: 662.5 kg of Caturra, picked Jan 06 11:00
      400 kg in batch 1, tank T1
        pulped Jan 06 14:40, still in the tank, fermented 0m
      262.5 kg in batch 2, tank T2, shared with Gate, Fence
        being pulped since Jan 06 14:40
    Creek: 180.25 kg of Geisha, picked Jan 06 12:00
      180.25 kg not pulped yet
    Gate: 90 kg of Caturra, picked Jan 06 12:30
      90 kg in batch 2, tank T2, shared with Ridge, Fence
        being pulped since Jan 06 14:40
    Hollow: 300 kg of Bourbon, picked Jan 06 13:00
      300 kg not pulped: not enough drying space
    Fence: 40 kg of Caturra, picked Jan 06 13:30
      added Jan 06 14:10
      40 kg in batch 2, tank T2, shared with Ridge, Gate
        being pulped since Jan 06 14:40
    Overlong fermentation: none

    """
  expect_rehearsal(example_file, typed, shown, exit_code: 3)
}

test "an added lot is planned in order of picking, and may be held or displace another" {
  typed = """
    at 14:10
    lot Dawn, Typica, 200, 08:00
    lot Dusk, Geisha, 120, 2027-01-06 17:00

    """
  shown = """
    [Jan 06 14:00] Holding 300 kg of Hollow: not enough drying space.
    [Jan 06 14:00] PULP 400 kg of Ridge (Caturra) into T1, using 400 L. Then type: pulped 1
    [Jan 06 14:10] Added 200 kg of Dawn (Typica), picked Jan 06 08:00. Its pulping turn: Jan 06 15:16.
    [Jan 06 14:10] Holding 180.25 kg of Creek: not enough drying space.
    [Jan 06 14:10] Added 120 kg of Dusk (Geisha), picked Jan 06 17:00.
    [Jan 06 14:10] Holding 120 kg of Dusk: not enough drying space.
    Record so far, at Jan 06 14:10
    Ridge: 662.5 kg of Caturra, picked Jan 06 11:00
      400 kg in batch 1, tank T1
        being pulped since Jan 06 14:00
      262.5 kg not pulped yet
    Creek: 180.25 kg of Geisha, picked Jan 06 12:00
      180.25 kg not pulped: not enough drying space
    Gate: 90 kg of Caturra, picked Jan 06 12:30
      90 kg not pulped yet
    Hollow: 300 kg of Bourbon, picked Jan 06 13:00
      300 kg not pulped: not enough drying space
    Dawn: 200 kg of Typica, picked Jan 06 08:00
      added Jan 06 14:10
      200 kg not pulped yet
    Dusk: 120 kg of Geisha, picked Jan 06 17:00
      added Jan 06 14:10
      120 kg not pulped: not enough drying space
    Overlong fermentation: none

    """
  expect_rehearsal(example_file, typed, shown, exit_code: 3)
}

test "a weighing changes a lot's rest, and is answered with its turn or its present hold" {
  typed = """
    at 14:10
    weigh Ridge 1100
    at 14:15
    weigh ridge 655.5
    weigh Hollow 100
    at 14:40
    pulped 1

    """
  shown = """
    [Jan 06 14:00] Holding 300 kg of Hollow: not enough drying space.
    [Jan 06 14:00] PULP 400 kg of Ridge (Caturra) into T1, using 400 L. Then type: pulped 1
    [Jan 06 14:10] Ridge weighs 1100 kg (was 662.5 kg).
    [Jan 06 14:10] Holding 700 kg of Ridge: not enough drying space.
    [Jan 06 14:15] Ridge weighs 655.5 kg (was 1100 kg). Its pulping turn: Jan 06 14:40.
    [Jan 06 14:15] Hollow weighs 100 kg (was 300 kg).
    [Jan 06 14:15] Holding 100 kg of Hollow: no tank or machine free in time.
    [Jan 06 14:40] Batch 1 was pulped at Jan 06 14:40. Its washing turn: Jan 07 06:40.
    [Jan 06 14:40] PULP 255.5 kg of Ridge + 90 kg of Gate (Caturra) into T2, using 346 L. Then type: pulped 2
    Record so far, at Jan 06 14:40
    Ridge: 655.5 kg of Caturra, picked Jan 06 11:00
      weighed Jan 06 14:10, was 662.5 kg
      weighed Jan 06 14:15, was 1100 kg
      400 kg in batch 1, tank T1
        pulped Jan 06 14:40, still in the tank, fermented 0m
      255.5 kg in batch 2, tank T2, shared with Gate
        being pulped since Jan 06 14:40
    Creek: 180.25 kg of Geisha, picked Jan 06 12:00
      180.25 kg not pulped yet
    Gate: 90 kg of Caturra, picked Jan 06 12:30
      90 kg in batch 2, tank T2, shared with Ridge
        being pulped since Jan 06 14:40
    Hollow: 100 kg of Bourbon, picked Jan 06 13:00
      weighed Jan 06 14:15, was 300 kg
      100 kg not pulped: no tank or machine free in time
    Overlong fermentation: none

    """
  expect_rehearsal(example_file, typed, shown, exit_code: 3)
}

test "a withdrawn lot leaves the plan, and only restoring brings it back" {
  typed = """
    at 14:10
    withdraw Ridge
    withdraw Gate
    weigh Gate 80
    plan
    restore Ridge
    at 14:40
    pulped 1

    """
  shown = """
    [Jan 06 14:00] Holding 300 kg of Hollow: not enough drying space.
    [Jan 06 14:00] PULP 400 kg of Ridge (Caturra) into T1, using 400 L. Then type: pulped 1
    [Jan 06 14:10] Withdrew 262.5 kg of Ridge.
    [Jan 06 14:10] Withdrew 90 kg of Gate.
    [Jan 06 14:10] Hollow is back in the plan.
    [Jan 06 14:10] Gate weighs 80 kg (was 90 kg).
    Plan at Jan 06 14:10, with 1520 L of water and a spring of 120 L an hour:
    Batch  Tank  Pulp          Wash          Coffee
    1      T1    under way     Jan 07 06:40  400 kg of Ridge (Caturra)
    -      T3    Jan 06 14:40  Jan 07 07:10  180.25 kg of Creek (Geisha)
    -      T2    Jan 06 14:59  Jan 07 07:29  300 kg of Hollow (Bourbon)
    [Jan 06 14:10] Restored 262.5 kg of Ridge. Its pulping turn: Jan 06 14:40.
    [Jan 06 14:10] Holding 300 kg of Hollow: not enough drying space.
    [Jan 06 14:40] Batch 1 was pulped at Jan 06 14:40. Its washing turn: Jan 07 06:40.
    [Jan 06 14:40] PULP 262.5 kg of Ridge (Caturra) into T2, using 263 L. Then type: pulped 2
    Record so far, at Jan 06 14:40
    Ridge: 662.5 kg of Caturra, picked Jan 06 11:00
      400 kg in batch 1, tank T1
        pulped Jan 06 14:40, still in the tank, fermented 0m
      262.5 kg in batch 2, tank T2
        being pulped since Jan 06 14:40
    Creek: 180.25 kg of Geisha, picked Jan 06 12:00
      180.25 kg not pulped yet
    Gate: 80 kg of Caturra, picked Jan 06 12:30
      weighed Jan 06 14:10, was 90 kg
      80 kg not pulped: withdrawn
    Hollow: 300 kg of Bourbon, picked Jan 06 13:00
      300 kg not pulped: not enough drying space
    Overlong fermentation: none

    """
  expect_rehearsal(example_file, typed, shown, exit_code: 3)
}

test "each refusal gives its reason" {
  typed = """
    at 14:10
    lot RIDGE, Caturra, 50, 12:00
    lot Late, Caturra, 50, 06:10
    lot Late, Caturra, 50, 14:11
    weigh Late 50
    weigh Ridge 399.999
    weigh Ridge 400
    withdraw Ridge

    """
  shown = """
    [Jan 06 14:00] Holding 300 kg of Hollow: not enough drying space.
    [Jan 06 14:00] PULP 400 kg of Ridge (Caturra) into T1, using 400 L. Then type: pulped 1
    [Jan 06 14:10] Refused: that name is taken.
    [Jan 06 14:10] Refused: that lot is past the limit for pulping.
    [Jan 06 14:10] Refused: that lot is past the limit for pulping.
    [Jan 06 14:10] Refused: there's no such lot.
    [Jan 06 14:10] Refused: more than that has gone to the pulper.
    [Jan 06 14:10] Ridge weighs 400 kg (was 662.5 kg).
    [Jan 06 14:10] Refused: nothing of that lot can still be pulped.
    Record so far, at Jan 06 14:10
    Ridge: 400 kg of Caturra, picked Jan 06 11:00
      weighed Jan 06 14:10, was 662.5 kg
      400 kg in batch 1, tank T1
        being pulped since Jan 06 14:00
    Creek: 180.25 kg of Geisha, picked Jan 06 12:00
      180.25 kg not pulped yet
    Gate: 90 kg of Caturra, picked Jan 06 12:30
      90 kg not pulped yet
    Hollow: 300 kg of Bourbon, picked Jan 06 13:00
      300 kg not pulped: not enough drying space
    Overlong fermentation: none

    """
  expect_rehearsal(example_file, typed, shown, exit_code: 3)
}

const low_water_day = with_water(file_open_until("23:00"), litres: 300, spring: 0)

test "a lot that was left can be weighed but not restored, and keeps its reason" {
  typed = """
    lot Lot 7, Caturra, 101, 13:00
    at 21:30
    weigh lot 7 100
    restore Lot 7
    at 23:30

    """
  shown = """
    [Jan 06 14:00] Added 101 kg of Lot 7 (Caturra), picked Jan 06 13:00.
    [Jan 06 14:00] Holding 101 kg of Lot 7: not enough water.
    [Jan 06 21:00] Leaving 101 kg of Lot 7: not enough water.
    [Jan 06 21:30] Lot 7 weighs 100 kg (was 101 kg).
    [Jan 06 21:30] Refused: nothing of that lot can still be pulped.
    Final record, at Jan 06 23:00
    Lot 7: 100 kg of Caturra, picked Jan 06 13:00
      added Jan 06 14:00
      weighed Jan 06 21:30, was 101 kg
      100 kg not pulped: not enough water
    Overlong fermentation: none

    """
  expect_rehearsal(low_water_day, typed, shown, exit_code: 0)
}

const hollow = `{ "name": "Hollow", "variety": "Bourbon", "grams": 300000, "picked": "17:00" }`

test "a withdrawn lot doesn't keep the day open" {
  typed = """
    at 16:00
    withdraw Hollow
    at 19:00

    """
  shown = """
    [Jan 06 16:00] Withdrew 300 kg of Hollow.
    Final record, at Jan 06 18:00
    Hollow: 300 kg of Bourbon, picked Jan 06 17:00
      300 kg not pulped: withdrawn
    Overlong fermentation: none

    """
  expect_rehearsal(file_open_until("2027-01-06T18:00:00-05:00", hollow), typed, shown, exit_code: 0)
}

test "a mistyped variety that's corrected takes the day's spelling, and can then share a tank" {
  typed = """
    at 14:10
    lot Top Field, Catura, 40, 13:30
    at 14:12
    Variety top field ,  caturra
    at 14:40
    pulped 1

    """
  shown = """
    [Jan 06 14:00] Holding 300 kg of Hollow: not enough drying space.
    [Jan 06 14:00] PULP 400 kg of Ridge (Caturra) into T1, using 400 L. Then type: pulped 1
    [Jan 06 14:10] Added 40 kg of Top Field (Catura), picked Jan 06 13:30.
    [Jan 06 14:10] Holding 40 kg of Top Field: no tank or machine free in time.
    [Jan 06 14:12] Top Field is Caturra (was Catura). Its pulping turn: Jan 06 14:40.
    [Jan 06 14:40] Batch 1 was pulped at Jan 06 14:40. Its washing turn: Jan 07 06:40.
    [Jan 06 14:40] PULP 262.5 kg of Ridge + 90 kg of Gate + 40 kg of Top Field (Caturra) into T2, using 393 L. Then type: pulped 2
    Record so far, at Jan 06 14:40
    Ridge: 662.5 kg of Caturra, picked Jan 06 11:00
      400 kg in batch 1, tank T1
        pulped Jan 06 14:40, still in the tank, fermented 0m
      262.5 kg in batch 2, tank T2, shared with Gate, Top Field
        being pulped since Jan 06 14:40
    Creek: 180.25 kg of Geisha, picked Jan 06 12:00
      180.25 kg not pulped yet
    Gate: 90 kg of Caturra, picked Jan 06 12:30
      90 kg in batch 2, tank T2, shared with Ridge, Top Field
        being pulped since Jan 06 14:40
    Hollow: 300 kg of Bourbon, picked Jan 06 13:00
      300 kg not pulped: not enough drying space
    Top Field: 40 kg of Caturra, picked Jan 06 13:30
      added Jan 06 14:10
      corrected Jan 06 14:12, was Catura
      40 kg in batch 2, tank T2, shared with Ridge, Gate
        being pulped since Jan 06 14:40
    Overlong fermentation: none

    """
  expect_rehearsal(example_file, typed, shown, exit_code: 3)
}

test "a corrected lot leaves the tank that it was planned to share" {
  typed = """
    at 14:10
    variety Gate, Bourbon
    plan
    at 14:40
    pulped 1

    """
  shown = """
    [Jan 06 14:00] Holding 300 kg of Hollow: not enough drying space.
    [Jan 06 14:00] PULP 400 kg of Ridge (Caturra) into T1, using 400 L. Then type: pulped 1
    [Jan 06 14:10] Gate is Bourbon (was Caturra).
    [Jan 06 14:10] Holding 90 kg of Gate: no tank or machine free in time.
    Plan at Jan 06 14:10, with 1520 L of water and a spring of 120 L an hour:
    Batch  Tank  Pulp          Wash          Coffee
    1      T1    under way     Jan 07 06:40  400 kg of Ridge (Caturra)
    -      T2    Jan 06 14:40  Jan 07 07:10  262.5 kg of Ridge (Caturra)
    -      T3    Jan 06 15:07  Jan 07 07:30  180.25 kg of Creek (Geisha)
    Holding 90 kg of Gate: no tank or machine free in time.
    Holding 300 kg of Hollow: not enough drying space.
    [Jan 06 14:40] Batch 1 was pulped at Jan 06 14:40. Its washing turn: Jan 07 06:40.
    [Jan 06 14:40] PULP 262.5 kg of Ridge (Caturra) into T2, using 263 L. Then type: pulped 2
    Record so far, at Jan 06 14:40
    Ridge: 662.5 kg of Caturra, picked Jan 06 11:00
      400 kg in batch 1, tank T1
        pulped Jan 06 14:40, still in the tank, fermented 0m
      262.5 kg in batch 2, tank T2
        being pulped since Jan 06 14:40
    Creek: 180.25 kg of Geisha, picked Jan 06 12:00
      180.25 kg not pulped yet
    Gate: 90 kg of Bourbon, picked Jan 06 12:30
      corrected Jan 06 14:10, was Caturra
      90 kg not pulped: no tank or machine free in time
    Hollow: 300 kg of Bourbon, picked Jan 06 13:00
      300 kg not pulped: not enough drying space
    Overlong fermentation: none

    """
  expect_rehearsal(example_file, typed, shown, exit_code: 3)
}

test "a correction covers a begun lot, and is listed below its weighings" {
  typed = """
    at 14:10
    variety Ridge, Typica
    at 14:15
    weigh Ridge 660
    at 14:40
    pulped 1

    """
  shown = """
    [Jan 06 14:00] Holding 300 kg of Hollow: not enough drying space.
    [Jan 06 14:00] PULP 400 kg of Ridge (Caturra) into T1, using 400 L. Then type: pulped 1
    [Jan 06 14:10] Ridge is Typica (was Caturra). Its pulping turn: Jan 06 14:40.
    [Jan 06 14:10] Holding 90 kg of Gate: no tank or machine free in time.
    [Jan 06 14:15] Ridge weighs 660 kg (was 662.5 kg). Its pulping turn: Jan 06 14:40.
    [Jan 06 14:40] Batch 1 was pulped at Jan 06 14:40. Its washing turn: Jan 07 06:40.
    [Jan 06 14:40] PULP 260 kg of Ridge (Typica) into T2, using 260 L. Then type: pulped 2
    Record so far, at Jan 06 14:40
    Ridge: 660 kg of Typica, picked Jan 06 11:00
      weighed Jan 06 14:15, was 662.5 kg
      corrected Jan 06 14:10, was Caturra
      400 kg in batch 1, tank T1
        pulped Jan 06 14:40, still in the tank, fermented 0m
      260 kg in batch 2, tank T2
        being pulped since Jan 06 14:40
    Creek: 180.25 kg of Geisha, picked Jan 06 12:00
      180.25 kg not pulped yet
    Gate: 90 kg of Caturra, picked Jan 06 12:30
      90 kg not pulped: no tank or machine free in time
    Hollow: 300 kg of Bourbon, picked Jan 06 13:00
      300 kg not pulped: not enough drying space
    Overlong fermentation: none

    """
  expect_rehearsal(example_file, typed, shown, exit_code: 3)
}

test "a lot that's corrected in its tank is washed and spread as the new variety" {
  typed = """
    at 14:19
    pulped 1
    at 18:00
    variety Creek, Pink Bourbon
    at 06:33
    washed 1
    at 06:45
    spread 1

    """
  shown = """
    [Jan 06 14:00] PULP 180.25 kg of Creek (Geisha) into T3, using 181 L. Then type: pulped 1
    [Jan 06 14:19] Batch 1 was pulped at Jan 06 14:19. Its washing turn: Jan 07 06:19.
    [Jan 06 18:00] Creek is Pink Bourbon (was Geisha).
    [Jan 07 06:19] WASH 180.25 kg of Creek (Pink Bourbon) in T3, using 361 L. Then type: washed 1
    [Jan 07 06:33] Batch 1 was washed at Jan 07 06:33.
    [Jan 07 06:33] SPREAD 180.25 kg of Creek (Pink Bourbon) on Patio (180.25 kg). Then type: spread 1
    [Jan 07 06:45] Batch 1 was spread at Jan 07 06:45.
    Final record, at Jan 07 06:45
    Creek: 180.25 kg of Pink Bourbon, picked Jan 06 12:00
      corrected Jan 06 18:00, was Geisha
      180.25 kg in batch 1, tank T3
        pulped Jan 06 14:19, washed Jan 07 06:33, fermented 16h14m
        batch spread Jan 07 06:45 on Patio (180.25 kg)
    Overlong fermentation: none

    """
  expect_rehearsal(creek_alone, typed, shown, exit_code: 0)
}

test "a withdrawn lot stays withdrawn when it's corrected, and every correction is listed" {
  typed = """
    at 14:05
    variety Meadow, Typica
    withdraw Hollow
    variety HOLLOW, Typica
    at 14:06
    variety Hollow, Typica

    """
  shown = """
    [Jan 06 14:00] Holding 300 kg of Hollow: not enough drying space.
    [Jan 06 14:00] PULP 400 kg of Ridge (Caturra) into T1, using 400 L. Then type: pulped 1
    [Jan 06 14:05] Refused: there's no such lot.
    [Jan 06 14:05] Withdrew 300 kg of Hollow.
    [Jan 06 14:05] Hollow is Typica (was Bourbon).
    [Jan 06 14:06] Hollow is Typica (was Typica).
    Record so far, at Jan 06 14:06
    Ridge: 662.5 kg of Caturra, picked Jan 06 11:00
      400 kg in batch 1, tank T1
        being pulped since Jan 06 14:00
      262.5 kg not pulped yet
    Creek: 180.25 kg of Geisha, picked Jan 06 12:00
      180.25 kg not pulped yet
    Gate: 90 kg of Caturra, picked Jan 06 12:30
      90 kg not pulped yet
    Hollow: 300 kg of Typica, picked Jan 06 13:00
      corrected Jan 06 14:05, was Bourbon
      corrected Jan 06 14:06, was Typica
      300 kg not pulped: withdrawn
    Overlong fermentation: none

    """
  expect_rehearsal(example_file, typed, shown, exit_code: 3)
}

const ridge_and_dawn =
  `{ "name": "Ridge, upper", "variety": "geisha", "grams": 100000, "picked": "12:00" },`
    + `{ "name": "Dawn", "variety": "Bourbon", "grams": 50000, "picked": "05:00" }`

test "a name with a comma, a lot's own spelling and a lot that was left can all be corrected" {
  typed = """
    at 14:05
    variety ridge, upper, Geisha
    variety Dawn, GEISHA

    """
  shown = """
    [Jan 06 14:00] Leaving 50 kg of Dawn: past the limit for pulping.
    [Jan 06 14:00] PULP 100 kg of Ridge, upper (geisha) into T3, using 100 L. Then type: pulped 1
    [Jan 06 14:05] Ridge, upper is Geisha (was geisha).
    [Jan 06 14:05] Dawn is Geisha (was Bourbon).
    Record so far, at Jan 06 14:05
    Ridge, upper: 100 kg of Geisha, picked Jan 06 12:00
      corrected Jan 06 14:05, was geisha
      100 kg in batch 1, tank T3
        being pulped since Jan 06 14:00
    Dawn: 50 kg of Geisha, picked Jan 06 05:00
      corrected Jan 06 14:05, was Bourbon
      50 kg not pulped: past the limit for pulping
    Overlong fermentation: none

    """
  expect_rehearsal(file_with(ridge_and_dawn), typed, shown, exit_code: 3)
}

test "lots that have been sent to one tank can't be given another variety" {
  typed = """
    at 14:40
    pulped 1
    variety Gate, Bourbon
    variety Ridge, Typica
    variety Gate, CATURRA

    """
  shown = """
    [Jan 06 14:00] Holding 300 kg of Hollow: not enough drying space.
    [Jan 06 14:00] PULP 400 kg of Ridge (Caturra) into T1, using 400 L. Then type: pulped 1
    [Jan 06 14:40] Batch 1 was pulped at Jan 06 14:40. Its washing turn: Jan 07 06:40.
    [Jan 06 14:40] PULP 262.5 kg of Ridge + 90 kg of Gate (Caturra) into T2, using 353 L. Then type: pulped 2
    [Jan 06 14:40] Refused: that would put two varieties in one tank.
    [Jan 06 14:40] Refused: that would put two varieties in one tank.
    [Jan 06 14:40] Gate is Caturra (was Caturra).
    Record so far, at Jan 06 14:40
    Ridge: 662.5 kg of Caturra, picked Jan 06 11:00
      400 kg in batch 1, tank T1
        pulped Jan 06 14:40, still in the tank, fermented 0m
      262.5 kg in batch 2, tank T2, shared with Gate
        being pulped since Jan 06 14:40
    Creek: 180.25 kg of Geisha, picked Jan 06 12:00
      180.25 kg not pulped yet
    Gate: 90 kg of Caturra, picked Jan 06 12:30
      corrected Jan 06 14:40, was Caturra
      90 kg in batch 2, tank T2, shared with Ridge
        being pulped since Jan 06 14:40
    Hollow: 300 kg of Bourbon, picked Jan 06 13:00
      300 kg not pulped: not enough drying space
    Overlong fermentation: none

    """
  expect_rehearsal(example_file, typed, shown, exit_code: 3)
}
