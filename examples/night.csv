time,watts
2027-01-08 18:05:50,214
2027-01-08 18:07:40,120
2027-01-08 18:22:40,120
2027-01-08 18:28:30,2628
2027-01-08 18:38:40,2721
2027-01-08 18:40:10,214
2027-01-08 18:44:30,2723
2027-01-08 18:46:20,215
2027-01-08 18:51:00,2719
2027-01-08 18:52:50,217
2027-01-08 18:55:20,119
2027-01-08 18:57:00,2615
2027-01-08 18:58:50,120
2027-01-08 19:02:30,2619
2027-01-08 19:04:20,118
2027-01-08 19:08:40,2624
2027-01-08 19:10:30,120
2027-01-08 19:14:30,2621
2027-01-08 19:16:20,120
2027-01-08 19:20:10,2625
2027-01-08 19:22:00,119
2027-01-08 19:28:10,215
2027-01-08 19:43:10,214
2027-01-08 19:44:30,119
2027-01-08 19:59:30,119
2027-01-08 19:59:50,262
2027-01-08 20:14:50,256
2027-01-08 20:17:50,354
2027-01-08 20:32:50,356
2027-01-08 20:33:10,260
2027-01-08 20:48:10,259
2027-01-08 21:02:10,357
2027-01-08 21:16:40,259
2027-01-08 21:31:40,260
2027-01-08 21:46:40,261
2027-01-08 21:50:50,2307
2027-01-08 21:51:00,2402
2027-01-08 21:54:20,355
2027-01-08 22:07:40,262
2027-01-08 22:22:40,259
2027-01-08 22:24:40,121
2027-01-08 22:39:10,2120
2027-01-08 22:42:10,2213
2027-01-08 22:54:20,213
2027-01-08 22:57:10,122
2027-01-08 23:12:10,121
2027-01-08 23:27:10,120
2027-01-08 23:30:00,215
2027-01-08 23:34:20,2224
2027-01-08 23:45:20,214
2027-01-08 23:46:20,119
2027-01-09 00:01:20,119
2027-01-09 00:16:20,120
2027-01-09 00:19:00,215
2027-01-09 00:34:00,212
2027-01-09 00:35:20,120
2027-01-09 00:50:20,120
2027-01-09 01:05:20,121
2027-01-09 01:07:20,215
2027-01-09 01:22:20,217
2027-01-09 01:23:10,123
2027-01-09 01:38:10,119
2027-01-09 01:53:10,120
2027-01-09 01:56:10,216
2027-01-09 02:08:20,3224
2027-01-09 02:10:50,3120
2027-01-09 02:25:50,3128
2027-01-09 02:40:50,3109
2027-01-09 02:45:30,3222
2027-01-09 03:00:30,3218
2027-01-09 03:02:20,3127
2027-01-09 03:17:20,3124
2027-01-09 03:31:10,3220
2027-01-09 03:46:10,3212
2027-01-09 03:46:30,217
2027-01-09 03:48:00,117
2027-01-09 04:03:00,120
2027-01-09 04:18:00,119
2027-01-09 04:22:50,218
2027-01-09 04:37:50,213
2027-01-09 04:38:50,120
2027-01-09 04:53:50,120
2027-01-09 05:07:30,216
2027-01-09 05:22:30,215
2027-01-09 05:24:10,119
2027-01-09 05:39:10,120
2027-01-09 05:53:20,217
2027-01-09 06:08:20,216
2027-01-09 06:10:10,119
2027-01-09 06:25:10,118
2027-01-09 06:40:10,118
2027-01-09 06:43:00,215
2027-01-09 06:57:10,120
2027-01-09 07:12:10,120
2027-01-09 07:16:20,969
2027-01-09 07:18:50,3021
2027-01-09 07:19:10,2177
2027-01-09 07:21:40,121
2027-01-09 07:26:40,214
2027-01-09 07:41:40,216
2027-01-09 07:42:30,120
2027-01-09 07:57:30,122
2027-01-09 08:12:30,121
2027-01-09 08:14:40,216
2027-01-09 08:29:40,218
2027-01-09 08:30:50,121
2027-01-09 08:45:50,121
2027-01-09 09:00:00,122
