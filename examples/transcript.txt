[Jan 06 14:00] Holding 300 kg of Hollow: not enough drying space.
[Jan 06 14:00] PULP 400 kg of Ridge (Caturra) into T1, using 400 L. Then type: pulped 1
[Jan 06 14:40] Batch 1 was pulped at Jan 06 14:40. Its washing turn: Jan 07 06:40.
[Jan 06 14:40] PULP 262.5 kg of Ridge + 90 kg of Gate (Caturra) into T2, using 353 L. Then type: pulped 2
[Jan 06 15:16] Batch 2 was pulped at Jan 06 15:16. Its washing turn: Jan 07 07:16.
[Jan 06 15:16] PULP 180.25 kg of Creek (Geisha) into T3, using 181 L. Then type: pulped 3
[Jan 06 15:35] Batch 3 was pulped at Jan 06 15:35. Its washing turn: Jan 07 07:43.
[Jan 06 21:00] Leaving 300 kg of Hollow: not enough drying space.
[Jan 06 22:00] The reservoir has 700 L.
[Jan 06 22:00] The spring gives 60 L an hour.
[Jan 06 22:00] Revised washing turn for batch 2: Jan 07 17:26, overlong by 6h37m (was Jan 07 07:16).
[Jan 06 22:00] Revised washing turn for batch 3: Jan 07 07:35 (was Jan 07 07:43).
[Jan 07 06:40] WASH 400 kg of Ridge (Caturra) in T1, using 800 L. Then type: washed 1
[Jan 07 07:10] Batch 1 was washed at Jan 07 07:10.
[Jan 07 07:10] SPREAD 400 kg of Ridge (Caturra) on Patio (400 kg). Then type: spread 1
[Jan 07 07:25] Batch 1 was spread at Jan 07 07:25.
[Jan 07 07:35] WASH 180.25 kg of Creek (Geisha) in T3, using 361 L. Then type: washed 3
[Jan 07 07:49] Batch 3 was washed at Jan 07 07:49.
[Jan 07 07:49] SPREAD 180.25 kg of Creek (Geisha) on Roof (180.25 kg). Then type: spread 3
[Jan 07 08:00] Batch 3 was spread at Jan 07 08:00.
[Jan 07 08:00] The spring gives 180 L an hour.
[Jan 07 08:00] Revised washing turn for batch 2: Jan 07 11:09, overlong by 20m (was Jan 07 17:26, overlong by 6h37m).
[Jan 07 11:09] WASH 262.5 kg of Ridge + 90 kg of Gate (Caturra) in T2, using 705 L. Then type: washed 2
[Jan 07 11:17] OVERLONG: batch 2 has fermented for more than 20h00m.
[Jan 07 11:36] Batch 2 was washed at Jan 07 11:36.
[Jan 07 11:36] SPREAD 262.5 kg of Ridge + 90 kg of Gate (Caturra) on Patio (200 kg), Roof (152.5 kg). Then type: spread 2
[Jan 07 11:50] Batch 2 was spread at Jan 07 11:50.
Final record, at Jan 07 11:50
Ridge: 662.5 kg of Caturra, picked Jan 06 11:00
  400 kg in batch 1, tank T1
    pulped Jan 06 14:40, washed Jan 07 07:10, fermented 16h30m
    batch spread Jan 07 07:25 on Patio (400 kg)
  262.5 kg in batch 2, tank T2, shared with Gate
    pulped Jan 06 15:16, washed Jan 07 11:36, fermented 20h20m, OVERLONG by 20m
    batch spread Jan 07 11:50 on Patio (200 kg), Roof (152.5 kg)
Creek: 180.25 kg of Geisha, picked Jan 06 12:00
  180.25 kg in batch 3, tank T3
    pulped Jan 06 15:35, washed Jan 07 07:49, fermented 16h14m
    batch spread Jan 07 08:00 on Roof (180.25 kg)
Gate: 90 kg of Caturra, picked Jan 06 12:30
  90 kg in batch 2, tank T2, shared with Ridge
    pulped Jan 06 15:16, washed Jan 07 11:36, fermented 20h20m, OVERLONG by 20m
    batch spread Jan 07 11:50 on Patio (200 kg), Roof (152.5 kg)
Hollow: 300 kg of Bourbon, picked Jan 06 13:00
  300 kg not pulped: not enough drying space
Overlong fermentation:
  Batch 2, by 20m: 262.5 kg of Ridge + 90 kg of Gate (Caturra)
