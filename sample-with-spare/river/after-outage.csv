time,temp_c
2026-12-03 04:00,1.2
2026-12-03 05:00,1.7
2026-12-03 06:00,2.5
2026-12-03 07:00,3.5
2026-12-03 08:00,4.7
2026-12-03 09:00,6.0
2026-12-03 10:00,7.3
2026-12-03 11:00,8.5
2026-12-03 12:00,9.5
2026-12-03 13:00,10.3
2026-12-03 14:00,10.8
2026-12-03 15:00,11.0
2026-12-03 16:00,10.8
2026-12-03 17:00,10.3
2026-12-03 18:00,9.5
2026-12-03 19:00,8.5
2026-12-03 20:00,7.3
2026-12-03 21:00,6.0
2026-12-03 22:00,4.7
2026-12-03 23:00,3.5
2026-12-04 00:00,2.5
2026-12-04 01:00,1.7
2026-12-04 02:00,1.2
2026-12-04 03:00,1.0
2026-12-04 04:00,1.2
2026-12-04 05:00,1.7
2026-12-04 06:00,2.5
2026-12-04 07:00,3.5
2026-12-04 08:00,4.7
2026-12-04 09:00,6.0
2026-12-04 10:00,7.3
2026-12-04 11:00,8.5
2026-12-04 12:00,9.5
2026-12-04 13:00,10.3
2026-12-04 14:00,10.8
2026-12-04 15:00,11.0
2026-12-04 16:00,10.8
2026-12-04 17:00,10.3
2026-12-04 18:00,9.5
2026-12-04 19:00,8.5
2026-12-04 20:00,7.3
2026-12-04 21:00,6.0
2026-12-04 22:00,4.7
2026-12-04 23:00,3.5
