machine,date,time,amount
High Street,2026-11-02,07:49,20
High Street,2026-11-02,08:11,40
High Street,2026-11-02,08:28,50
Station,2026-11-02,09:00,80
High Street,2026-11-02,09:34,50
Station,2026-11-02,10:05,20
Station,2026-11-02,10:46,20
High Street,2026-11-02,10:48,100
Station,2026-11-02,13:21,20
Station,2026-11-02,14:09,30
High Street,2026-11-02,15:39,40
High Street,2026-11-02,16:08,20
High Street,2026-11-02,16:24,50
Station,2026-11-02,16:33,150
Station,2026-11-02,16:44,100
High Street,2026-11-02,16:56,20
High Street,2026-11-02,16:56,300
Station,2026-11-02,16:59,50
High Street,2026-11-02,21:06,80
Station,2026-11-02,21:39,20
High Street,2026-11-03,08:23,80
Station,2026-11-03,09:00,60
Station,2026-11-03,09:35,300
Station,2026-11-03,09:48,100
High Street,2026-11-03,10:30,60
High Street,2026-11-03,11:14,150
High Street,2026-11-03,12:21,60
Station,2026-11-03,14:11,20
High Street,2026-11-03,14:44,50
High Street,2026-11-03,15:57,60
High Street,2026-11-03,16:04,50
High Street,2026-11-03,16:37,20
Station,2026-11-03,17:23,500
Station,2026-11-03,18:24,20
High Street,2026-11-03,18:55,120
Station,2026-11-03,19:26,60
High Street,2026-11-04,08:06,20
High Street,2026-11-04,08:35,300
Station,2026-11-04,08:59,60
Station,2026-11-04,09:12,100
Station,2026-11-04,09:50,60
Station,2026-11-04,10:43,100
Station,2026-11-04,13:03,30
Station,2026-11-04,13:47,50
High Street,2026-11-04,14:47,20
High Street,2026-11-04,15:05,100
High Street,2026-11-04,15:28,80
Station,2026-11-04,16:22,50
High Street,2026-11-04,16:46,120
High Street,2026-11-04,16:51,500
High Street,2026-11-04,18:24,50
High Street,2026-11-04,18:51,50
High Street,2026-11-04,18:58,50
High Street,2026-11-04,19:13,50
High Street,2026-11-04,20:57,50
High Street,2026-11-04,21:01,60
Station,2026-11-04,21:52,60
High Street,2026-11-05,07:04,30
High Street,2026-11-05,10:00,30
High Street,2026-11-05,10:06,40
High Street,2026-11-05,10:56,30
Station,2026-11-05,12:26,300
Station,2026-11-05,13:18,100
Station,2026-11-05,13:48,50
High Street,2026-11-05,14:05,500
High Street,2026-11-05,15:16,150
High Street,2026-11-05,16:23,50
Station,2026-11-05,16:32,50
Station,2026-11-05,17:32,100
High Street,2026-11-05,18:14,40
High Street,2026-11-05,18:39,200
Station,2026-11-05,18:47,200
Station,2026-11-05,19:37,20
High Street,2026-11-05,20:58,50
Station,2026-11-05,21:51,120
Station,2026-11-05,21:55,100
High Street,2026-11-06,07:53,20
High Street,2026-11-06,08:43,300
Station,2026-11-06,08:44,100
High Street,2026-11-06,08:52,50
Station,2026-11-06,08:58,200
High Street,2026-11-06,10:15,20
High Street,2026-11-06,10:33,60
High Street,2026-11-06,11:18,300
Station,2026-11-06,12:19,20
High Street,2026-11-06,13:25,30
Station,2026-11-06,14:57,60
High Street,2026-11-06,16:40,30
High Street,2026-11-06,17:16,50
High Street,2026-11-06,17:28,20
High Street,2026-11-06,17:49,50
Station,2026-11-06,19:38,40
High Street,2026-11-06,21:55,40
High Street,2026-11-07,07:27,100
Station,2026-11-07,07:29,500
Station,2026-11-07,10:52,40
High Street,2026-11-07,12:05,500
Station,2026-11-07,12:37,100
High Street,2026-11-07,13:04,120
High Street,2026-11-07,13:15,200
Station,2026-11-07,13:50,100
Station,2026-11-07,15:24,50
High Street,2026-11-07,15:48,20
High Street,2026-11-07,16:00,50
High Street,2026-11-07,16:05,80
Station,2026-11-07,17:27,150
High Street,2026-11-07,18:46,80
Station,2026-11-07,19:56,200
Station,2026-11-07,20:29,50
Station,2026-11-07,20:45,40
High Street,2026-11-07,21:25,40
High Street,2026-11-07,21:44,20
High Street,2026-11-08,08:26,150
High Street,2026-11-08,08:44,40
Station,2026-11-08,10:02,50
High Street,2026-11-08,10:18,100
High Street,2026-11-08,10:21,50
High Street,2026-11-08,12:52,60
High Street,2026-11-08,12:52,150
High Street,2026-11-08,13:13,20
Station,2026-11-08,13:37,120
High Street,2026-11-08,15:10,200
High Street,2026-11-08,15:14,100
High Street,2026-11-08,17:24,200
Station,2026-11-08,17:51,50
High Street,2026-11-08,19:20,500
Station,2026-11-08,19:48,40
Station,2026-11-08,20:40,300
High Street,2026-11-09,07:28,30
High Street,2026-11-09,08:26,100
High Street,2026-11-09,09:14,20
High Street,2026-11-09,09:29,100
High Street,2026-11-09,09:39,80
High Street,2026-11-09,09:54,500
Station,2026-11-09,10:19,150
Station,2026-11-09,10:36,20
Station,2026-11-09,10:37,50
Station,2026-11-09,11:06,100
Station,2026-11-09,12:33,40
Station,2026-11-09,14:24,500
High Street,2026-11-09,14:54,50
High Street,2026-11-09,14:56,150
High Street,2026-11-09,17:10,500
High Street,2026-11-09,18:05,20
High Street,2026-11-09,18:13,300
High Street,2026-11-09,20:38,300
High Street,2026-11-10,09:24,60
High Street,2026-11-10,14:10,150
High Street,2026-11-10,14:30,120
High Street,2026-11-10,14:49,100
High Street,2026-11-10,15:42,20
High Street,2026-11-10,16:04,30
Station,2026-11-10,16:28,60
Station,2026-11-10,16:29,20
Station,2026-11-10,16:33,20
High Street,2026-11-10,17:23,20
Station,2026-11-10,18:38,60
High Street,2026-11-10,19:37,50
Station,2026-11-10,20:15,20
High Street,2026-11-10,20:38,30
High Street,2026-11-10,20:54,200
High Street,2026-11-10,21:14,20
High Street,2026-11-10,21:59,60
High Street,2026-11-11,08:04,60
Station,2026-11-11,08:14,100
High Street,2026-11-11,08:40,60
Station,2026-11-11,09:20,50
Station,2026-11-11,10:27,200
High Street,2026-11-11,11:13,100
High Street,2026-11-11,11:43,20
Station,2026-11-11,13:41,60
Station,2026-11-11,14:18,20
High Street,2026-11-11,15:09,60
High Street,2026-11-11,15:40,60
Station,2026-11-11,16:32,200
High Street,2026-11-11,16:35,20
High Street,2026-11-11,17:20,60
High Street,2026-11-11,17:27,300
Station,2026-11-11,18:25,50
High Street,2026-11-11,18:49,50
Station,2026-11-12,07:18,50
Station,2026-11-12,07:19,50
Station,2026-11-12,08:34,100
High Street,2026-11-12,08:36,50
Station,2026-11-12,08:55,500
High Street,2026-11-12,09:20,300
High Street,2026-11-12,09:45,100
Station,2026-11-12,10:20,50
High Street,2026-11-12,10:44,100
High Street,2026-11-12,13:14,30
Station,2026-11-12,13:53,50
Station,2026-11-12,14:49,60
High Street,2026-11-12,15:18,30
Station,2026-11-12,15:44,300
Station,2026-11-12,15:49,100
High Street,2026-11-12,18:23,150
High Street,2026-11-12,19:13,100
High Street,2026-11-12,20:15,30
High Street,2026-11-13,11:24,50
Station,2026-11-13,11:26,20
High Street,2026-11-13,11:31,40
Station,2026-11-13,11:35,300
High Street,2026-11-13,12:34,20
High Street,2026-11-13,14:12,200
Station,2026-11-13,14:15,200
High Street,2026-11-13,16:09,200
High Street,2026-11-13,16:44,60
Station,2026-11-13,17:49,20
High Street,2026-11-13,18:32,150
High Street,2026-11-13,19:53,20
High Street,2026-11-13,20:17,40
Station,2026-11-13,20:38,100
High Street,2026-11-13,21:57,20
Station,2026-11-14,07:18,100
High Street,2026-11-14,07:44,60
High Street,2026-11-14,08:08,40
High Street,2026-11-14,09:04,60
High Street,2026-11-14,09:45,40
Station,2026-11-14,10:02,40
High Street,2026-11-14,10:05,40
High Street,2026-11-14,11:04,300
Station,2026-11-14,11:16,20
High Street,2026-11-14,11:34,100
High Street,2026-11-14,12:19,100
High Street,2026-11-14,12:47,500
High Street,2026-11-14,14:07,200
Station,2026-11-14,14:36,60
Station,2026-11-14,14:37,20
Station,2026-11-14,15:46,60
Station,2026-11-14,16:24,500
Station,2026-11-14,19:57,40
Station,2026-11-14,20:42,20
High Street,2026-11-15,08:12,100
High Street,2026-11-15,09:23,50
High Street,2026-11-15,09:47,20
High Street,2026-11-15,10:40,500
Station,2026-11-15,11:29,50
Station,2026-11-15,11:35,60
Station,2026-11-15,11:48,100
Station,2026-11-15,12:36,300
High Street,2026-11-15,12:50,40
High Street,2026-11-15,12:55,500
Station,2026-11-15,14:50,40
High Street,2026-11-15,15:38,50
Station,2026-11-15,16:20,50
High Street,2026-11-15,18:12,60
Station,2026-11-15,18:49,50
High Street,2026-11-15,19:03,100
High Street,2026-11-15,21:14,200
High Street,2026-11-15,21:17,20
Station,2026-11-15,21:51,60
High Street,2026-11-15,22:00,40
