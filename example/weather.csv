start,hours,wind_from,wind_m_s,snowfall_cm
2026-04-06 04:00,10,75,14,4
2026-04-06 14:00,20,85,20,6
2026-04-23 18:00,26,95,17,2
2026-05-11 09:00,8,60,12,5
2026-05-11 17:00,30,80,24,8
2026-05-30 02:00,18,200,16,0
2026-06-14 12:00,12,30,5,12
2026-06-15 06:00,34,90,21,3
2026-07-03 21:00,16,100,27,4
2026-07-04 13:00,14,120,18,0
2026-07-26 08:00,22,240,15,2
2026-08-17 15:00,40,82,22,9
2026-09-09 00:00,24,70,18,3
