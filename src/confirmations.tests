// Rehearsals in which tasks are confirmed late or wrongly, through the real main.
import server/scenarios
import ./samples { creek_alone, example_file }
import ./transcripts { expect_rehearsal }

with scenarios

test "a wrong confirmation or reading is refused, and a blank line gets no answer" {
  typed = """
    at 14:10
    pulped 2
    washed 1
    pulped 1 13:59
    pulped 1 2027-01-06 14:11
    water 2001

    dried 1

    """
  shown = """
    [Jan 06 14:00] PULP 180.25 kg of Creek (Geisha) into T3, using 181 L. Then type: pulped 1
    [Jan 06 14:10] Refused: there's no such batch.
    [Jan 06 14:10] Refused: that batch has no such task open.
    [Jan 06 14:10] Refused: that's before the task was issued.
    [Jan 06 14:10] Refused: that time hasn't come yet.
    [Jan 06 14:10] Refused: that's more than the reservoir holds.
    [Jan 06 14:10] Not understood. Type pulped N, washed N or spread N (with HH:MM or YYYY-MM-DD HH:MM if it was earlier), water LITRES, spring LITRES-AN-HOUR or plan. For a lot, type lot NAME, VARIETY, KG, HH:MM (when it was picked, or YYYY-MM-DD HH:MM), weigh NAME KG, variety NAME, VARIETY, withdraw NAME or restore NAME.
    Record so far, at Jan 06 14:10
    Creek: 180.25 kg of Geisha, picked Jan 06 12:00
      180.25 kg in batch 1, tank T3
        being pulped since Jan 06 14:00
    Overlong fermentation: none

    """
  expect_rehearsal(creek_alone, typed, shown, exit_code: 3)
}

test "a pulping that's confirmed for a time before a reading takes no water from that reading" {
  typed = """
    at 14:30
    water 1000
    pulped 1 14:19
    plan

    """
  shown = """
    [Jan 06 14:00] PULP 180.25 kg of Creek (Geisha) into T3, using 181 L. Then type: pulped 1
    [Jan 06 14:30] The reservoir has 1000 L.
    [Jan 06 14:30] Batch 1 was pulped at Jan 06 14:19. Its washing turn: Jan 07 06:19.
    Plan at Jan 06 14:30, with 1000 L of water and a spring of 120 L an hour:
    Batch  Tank  Pulp  Wash          Coffee
    1      T3    done  Jan 07 06:19  180.25 kg of Creek (Geisha)
    Record so far, at Jan 06 14:30
    Creek: 180.25 kg of Geisha, picked Jan 06 12:00
      180.25 kg in batch 1, tank T3
        pulped Jan 06 14:19, still in the tank, fermented 11m
    Overlong fermentation: none

    """
  expect_rehearsal(creek_alone, typed, shown, exit_code: 3)
}

test "washings that were done at their turns can be confirmed hours later, and aren't overlong" {
  typed = """
    at 14:40
    pulped 1
    at 15:16
    pulped 2
    at 15:35
    pulped 3
    at 12:00
    washed 1 07:10
    washed 2 07:43
    washed 3 07:57
    spread 1 07:25
    spread 2 08:00
    spread 3 08:10

    """
  shown = """
    [Jan 06 14:00] Holding 300 kg of Hollow: not enough drying space.
    [Jan 06 14:00] PULP 400 kg of Ridge (Caturra) into T1, using 400 L. Then type: pulped 1
    [Jan 06 14:40] Batch 1 was pulped at Jan 06 14:40. Its washing turn: Jan 07 06:40.
    [Jan 06 14:40] PULP 262.5 kg of Ridge + 90 kg of Gate (Caturra) into T2, using 353 L. Then type: pulped 2
    [Jan 06 15:16] Batch 2 was pulped at Jan 06 15:16. Its washing turn: Jan 07 07:16.
    [Jan 06 15:16] PULP 180.25 kg of Creek (Geisha) into T3, using 181 L. Then type: pulped 3
    [Jan 06 15:35] Batch 3 was pulped at Jan 06 15:35. Its washing turn: Jan 07 07:43.
    [Jan 06 21:00] Leaving 300 kg of Hollow: not enough drying space.
    [Jan 07 06:40] WASH 400 kg of Ridge (Caturra) in T1, using 800 L. Then type: washed 1
    [Jan 07 07:40] Still waiting for "washed 1", 1h00m on.
    [Jan 07 08:10] Still waiting for "washed 1", 1h30m on.
    [Jan 07 08:15] Revised washing turn for batch 2: Jan 07 08:16 (was Jan 07 07:16).
    [Jan 07 08:15] Revised washing turn for batch 3: Jan 07 08:43 (was Jan 07 07:43).
    [Jan 07 08:40] Still waiting for "washed 1", 2h00m on.
    [Jan 07 09:10] Still waiting for "washed 1", 2h30m on.
    [Jan 07 09:15] Revised washing turn for batch 2: Jan 07 09:16 (was Jan 07 08:16).
    [Jan 07 09:15] Revised washing turn for batch 3: Jan 07 09:43 (was Jan 07 08:43).
    [Jan 07 09:40] Still waiting for "washed 1", 3h00m on.
    [Jan 07 10:10] Still waiting for "washed 1", 3h30m on.
    [Jan 07 10:15] Revised washing turn for batch 2: Jan 07 10:16 (was Jan 07 09:16).
    [Jan 07 10:15] Revised washing turn for batch 3: Jan 07 10:43 (was Jan 07 09:43).
    [Jan 07 10:40] Still waiting for "washed 1", 4h00m on.
    [Jan 07 10:41] OVERLONG: batch 1 has fermented for more than 20h00m.
    [Jan 07 10:49] Revised washing turn for batch 2: Jan 07 10:50, overlong by 1m (was Jan 07 10:16).
    [Jan 07 10:54] Revised washing turn for batch 3: Jan 07 11:22, overlong by 1m (was Jan 07 10:43).
    [Jan 07 11:08] Revised washing turn for batch 3: Jan 07 11:09 (was Jan 07 11:22, overlong by 1m).
    [Jan 07 11:10] Still waiting for "washed 1", 4h30m on.
    [Jan 07 11:17] OVERLONG: batch 2 has fermented for more than 20h00m.
    [Jan 07 11:21] Revised washing turn for batch 3: Jan 07 11:49, overlong by 28m (was Jan 07 11:09).
    [Jan 07 11:36] OVERLONG: batch 3 has fermented for more than 20h00m.
    [Jan 07 11:40] Still waiting for "washed 1", 5h00m on.
    [Jan 07 11:49] Revised washing turn for batch 2: Jan 07 11:50, overlong by 1h01m (was Jan 07 10:50, overlong by 1m).
    [Jan 07 12:00] Batch 1 was washed at Jan 07 07:10.
    [Jan 07 12:00] SPREAD 400 kg of Ridge (Caturra) on Patio (400 kg). Then type: spread 1
    [Jan 07 12:00] WASH 262.5 kg of Ridge + 90 kg of Gate (Caturra) in T2, using 705 L. Then type: washed 2
    [Jan 07 12:00] Batch 2 was washed at Jan 07 07:43.
    [Jan 07 12:00] SPREAD 262.5 kg of Ridge + 90 kg of Gate (Caturra) on Patio (200 kg), Roof (152.5 kg). Then type: spread 2
    [Jan 07 12:00] WASH 180.25 kg of Creek (Geisha) in T3, using 361 L. Then type: washed 3
    [Jan 07 12:00] Batch 3 was washed at Jan 07 07:57.
    [Jan 07 12:00] SPREAD 180.25 kg of Creek (Geisha) on Roof (180.25 kg). Then type: spread 3
    [Jan 07 12:00] Batch 1 was spread at Jan 07 07:25.
    [Jan 07 12:00] Batch 2 was spread at Jan 07 08:00.
    [Jan 07 12:00] Batch 3 was spread at Jan 07 08:10.
    Final record, at Jan 07 12:00
    Ridge: 662.5 kg of Caturra, picked Jan 06 11:00
      400 kg in batch 1, tank T1
        pulped Jan 06 14:40, washed Jan 07 07:10, fermented 16h30m
        batch spread Jan 07 07:25 on Patio (400 kg)
      262.5 kg in batch 2, tank T2, shared with Gate
        pulped Jan 06 15:16, washed Jan 07 07:43, fermented 16h27m
        batch spread Jan 07 08:00 on Patio (200 kg), Roof (152.5 kg)
    Creek: 180.25 kg of Geisha, picked Jan 06 12:00
      180.25 kg in batch 3, tank T3
        pulped Jan 06 15:35, washed Jan 07 07:57, fermented 16h22m
        batch spread Jan 07 08:10 on Roof (180.25 kg)
    Gate: 90 kg of Caturra, picked Jan 06 12:30
      90 kg in batch 2, tank T2, shared with Ridge
        pulped Jan 06 15:16, washed Jan 07 07:43, fermented 16h27m
        batch spread Jan 07 08:00 on Patio (200 kg), Roof (152.5 kg)
    Hollow: 300 kg of Bourbon, picked Jan 06 13:00
      300 kg not pulped: not enough drying space
    Overlong fermentation: none

    """
  expect_rehearsal(example_file, typed, shown, exit_code: 0)
}

test "a washing has to have been ordered, and to follow the shortest fermentation" {
  typed = """
    at 14:40
    pulped 1
    at 15:16
    pulped 2
    at 15:35
    pulped 3
    at 07:50
    washed 2 07:43
    washed 1 06:39
    washed 1 07:10
    washed 2 07:15
    washed 2 07:16

    """
  shown = """
    [Jan 06 14:00] Holding 300 kg of Hollow: not enough drying space.
    [Jan 06 14:00] PULP 400 kg of Ridge (Caturra) into T1, using 400 L. Then type: pulped 1
    [Jan 06 14:40] Batch 1 was pulped at Jan 06 14:40. Its washing turn: Jan 07 06:40.
    [Jan 06 14:40] PULP 262.5 kg of Ridge + 90 kg of Gate (Caturra) into T2, using 353 L. Then type: pulped 2
    [Jan 06 15:16] Batch 2 was pulped at Jan 06 15:16. Its washing turn: Jan 07 07:16.
    [Jan 06 15:16] PULP 180.25 kg of Creek (Geisha) into T3, using 181 L. Then type: pulped 3
    [Jan 06 15:35] Batch 3 was pulped at Jan 06 15:35. Its washing turn: Jan 07 07:43.
    [Jan 06 21:00] Leaving 300 kg of Hollow: not enough drying space.
    [Jan 07 06:40] WASH 400 kg of Ridge (Caturra) in T1, using 800 L. Then type: washed 1
    [Jan 07 07:40] Still waiting for "washed 1", 1h00m on.
    [Jan 07 07:50] Refused: that batch has no such task open.
    [Jan 07 07:50] Refused: that's before its shortest fermentation was over.
    [Jan 07 07:50] Batch 1 was washed at Jan 07 07:10.
    [Jan 07 07:50] SPREAD 400 kg of Ridge (Caturra) on Patio (400 kg). Then type: spread 1
    [Jan 07 07:50] WASH 262.5 kg of Ridge + 90 kg of Gate (Caturra) in T2, using 705 L. Then type: washed 2
    [Jan 07 07:50] Refused: that's before its shortest fermentation was over.
    [Jan 07 07:50] Batch 2 was washed at Jan 07 07:16.
    [Jan 07 07:50] SPREAD 262.5 kg of Ridge + 90 kg of Gate (Caturra) on Patio (200 kg), Roof (152.5 kg). Then type: spread 2
    [Jan 07 07:50] WASH 180.25 kg of Creek (Geisha) in T3, using 361 L. Then type: washed 3
    Record so far, at Jan 07 07:50
    Ridge: 662.5 kg of Caturra, picked Jan 06 11:00
      400 kg in batch 1, tank T1
        pulped Jan 06 14:40, washed Jan 07 07:10, fermented 16h30m
        batch being spread on Patio (400 kg)
      262.5 kg in batch 2, tank T2, shared with Gate
        pulped Jan 06 15:16, washed Jan 07 07:16, fermented 16h00m
        batch being spread on Patio (200 kg), Roof (152.5 kg)
    Creek: 180.25 kg of Geisha, picked Jan 06 12:00
      180.25 kg in batch 3, tank T3
        pulped Jan 06 15:35, being washed, fermented 16h15m
    Gate: 90 kg of Caturra, picked Jan 06 12:30
      90 kg in batch 2, tank T2, shared with Ridge
        pulped Jan 06 15:16, washed Jan 07 07:16, fermented 16h00m
        batch being spread on Patio (200 kg), Roof (152.5 kg)
    Hollow: 300 kg of Bourbon, picked Jan 06 13:00
      300 kg not pulped: not enough drying space
    Overlong fermentation: none

    """
  expect_rehearsal(example_file, typed, shown, exit_code: 3)
}

test "a washing that's ordered a day late can be given its true time, with the date" {
  typed = """
    at 14:19
    pulped 1
    spring 0
    water 0
    at 12:00
    at 06:19
    water 361
    washed 1 06:33
    washed 1 2027-01-07 06:33
    spread 1 2027-01-07 06:45

    """
  shown = """
    [Jan 06 14:00] PULP 180.25 kg of Creek (Geisha) into T3, using 181 L. Then type: pulped 1
    [Jan 06 14:19] Batch 1 was pulped at Jan 06 14:19. Its washing turn: Jan 07 06:19.
    [Jan 06 14:19] The spring gives 0 L an hour.
    [Jan 06 14:19] The reservoir has 0 L.
    [Jan 06 14:19] Revised washing turn for batch 1: no water in sight (was Jan 07 06:19).
    [Jan 07 10:20] OVERLONG: batch 1 has fermented for more than 20h00m.
    [Jan 08 06:19] The reservoir has 361 L.
    [Jan 08 06:19] Revised washing turn for batch 1: Jan 08 06:19, overlong by 20h14m (was no water in sight).
    [Jan 08 06:19] WASH 180.25 kg of Creek (Geisha) in T3, using 361 L. Then type: washed 1
    [Jan 08 06:19] Refused: that task is a day old or more, so put the date first, as YYYY-MM-DD HH:MM.
    [Jan 08 06:19] Batch 1 was washed at Jan 07 06:33.
    [Jan 08 06:19] SPREAD 180.25 kg of Creek (Geisha) on Patio (180.25 kg). Then type: spread 1
    [Jan 08 06:19] Batch 1 was spread at Jan 07 06:45.
    Final record, at Jan 08 06:19
    Creek: 180.25 kg of Geisha, picked Jan 06 12:00
      180.25 kg in batch 1, tank T3
        pulped Jan 06 14:19, washed Jan 07 06:33, fermented 16h14m
        batch spread Jan 07 06:45 on Patio (180.25 kg)
    Overlong fermentation: none

    """
  expect_rehearsal(creek_alone, typed, shown, exit_code: 0)
}
