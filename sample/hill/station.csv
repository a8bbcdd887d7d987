time,temp_c
2026-12-01 00:00,4.5
2026-12-01 01:00,3.7
2026-12-01 02:00,3.2
2026-12-01 03:00,3.0
2026-12-01 04:00,3.2
2026-12-01 05:00,3.7
2026-12-01 06:00,4.5
2026-12-01 07:00,5.5
2026-12-01 08:00,6.7
2026-12-01 09:00,8.0
2026-12-01 10:00,9.3
2026-12-01 11:00,10.5
2026-12-01 12:00,11.5
2026-12-01 13:00,12.3
2026-12-01 14:00,12.8
2026-12-01 15:00,13.0
2026-12-01 16:00,12.8
2026-12-01 17:00,12.3
2026-12-01 18:00,11.5
2026-12-01 19:00,10.5
2026-12-01 20:00,9.3
2026-12-01 21:00,8.0
2026-12-01 22:00,6.7
2026-12-01 23:00,5.5
2026-12-02 00:00,4.5
2026-12-02 01:00,3.7
2026-12-02 02:00,3.2
2026-12-02 03:00,3.0
2026-12-02 04:00,3.2
2026-12-02 05:00,3.7
2026-12-02 06:00,4.5
2026-12-02 07:00,
2026-12-02 08:00,
2026-12-02 09:00,
2026-12-02 10:00,9.3
2026-12-02 11:00,10.5
2026-12-02 12:00,11.5
2026-12-02 13:00,12.3
2026-12-02 14:00,12.8
2026-12-02 15:00,13.0
2026-12-02 16:00,12.8
2026-12-02 17:00,12.3
2026-12-02 18:00,11.5
2026-12-02 19:00,10.5
2026-12-02 20:00,9.3
2026-12-02 21:00,8.0
2026-12-02 22:00,6.7
2026-12-02 23:00,5.5
2026-12-03 00:00,4.5
2026-12-03 01:00,3.7
2026-12-03 02:00,3.2
2026-12-03 03:00,3.0
2026-12-03 04:00,3.2
2026-12-03 05:00,3.7
2026-12-03 06:00,4.5
2026-12-03 07:00,5.5
2026-12-03 08:00,6.7
2026-12-03 09:00,8.0
2026-12-03 10:00,9.3
2026-12-03 11:00,10.5
2026-12-03 12:00,11.5
2026-12-03 13:00,12.3
2026-12-03 14:00,12.8
2026-12-03 15:00,13.0
2026-12-03 16:00,12.8
2026-12-03 17:00,12.3
2026-12-03 18:00,11.5
2026-12-03 19:00,10.5
2026-12-03 20:00,9.3
2026-12-03 21:00,8.0
2026-12-03 22:00,6.7
2026-12-03 23:00,5.5
2026-12-04 00:00,4.5
2026-12-04 01:00,3.7
2026-12-04 02:00,3.2
2026-12-04 03:00,3.0
2026-12-04 04:00,3.2
2026-12-04 05:00,3.7
2026-12-04 06:00,4.5
2026-12-04 07:00,5.5
2026-12-04 08:00,6.7
2026-12-04 09:00,8.0
2026-12-04 10:00,9.3
2026-12-04 11:00,10.5
2026-12-04 12:00,11.5
2026-12-04 13:00,12.3
2026-12-04 14:00,12.8
2026-12-04 15:00,13.0
2026-12-04 16:00,12.8
2026-12-04 17:00,12.3
2026-12-04 18:00,11.5
2026-12-04 19:00,10.5
2026-12-04 20:00,9.3
2026-12-04 21:00,8.0
2026-12-04 22:00,6.7
2026-12-04 23:00,5.5
