time,temp_c
2026-12-02 16:00,11.2
2026-12-02 17:00,10.7
2026-12-02 18:00,9.9
2026-12-02 19:00,8.9
2026-12-02 20:00,7.7
2026-12-02 21:00,6.4
2026-12-02 22:00,5.1
2026-12-02 23:00,NA
2026-12-03 00:00,2.9
2026-12-03 01:00,2.1
2026-12-03 02:00,1.6
2026-12-03 03:00,1.4
2026-12-03 04:00,1.6
2026-12-03 05:00,2.1
