time,watts
2027-01-06 12:00:00,119
2027-01-06 12:06:40,218
2027-01-06 12:21:20,120
2027-01-06 12:36:20,118
2027-01-06 12:50:20,214
2027-01-06 13:05:20,215
2027-01-06 13:05:30,120
2027-01-06 13:20:30,119
2027-01-06 13:34:50,215
2027-01-06 13:49:00,119
2027-01-06 14:04:00,121
2027-01-06 14:19:00,120
2027-01-06 14:20:00,215
2027-01-06 14:35:00,214
2027-01-06 14:36:40,121
2027-01-06 14:51:40,119
2027-01-06 15:06:40,119
2027-01-06 15:10:30,214
2027-01-06 15:25:30,215
2027-01-06 15:26:40,120
2027-01-06 15:41:40,118
2027-01-06 15:56:40,217
2027-01-06 16:03:10,2268
2027-01-06 16:05:40,217
2027-01-06 16:12:10,120
2027-01-06 16:27:10,121
2027-01-06 16:42:10,120
2027-01-06 16:42:20,215
2027-01-06 16:56:50,122
2027-01-06 17:11:50,119
2027-01-06 17:26:00,216
2027-01-06 17:40:30,118
2027-01-06 17:55:30,121
2027-01-06 18:10:30,120
2027-01-06 18:13:10,2614
2027-01-06 18:15:10,2711
2027-01-06 18:24:50,212
2027-01-06 18:29:20,2708
2027-01-06 18:31:10,215
2027-01-06 18:31:30,117
2027-01-06 18:35:20,2627
2027-01-06 18:37:10,121
2027-01-06 18:41:40,2615
2027-01-06 18:43:30,118
2027-01-06 18:48:10,2611
2027-01-06 18:50:00,118
2027-01-06 18:54:00,2615
2027-01-06 18:55:50,123
2027-01-06 18:59:40,2613
2027-01-06 19:01:30,121
2027-01-06 19:05:20,217
2027-01-06 19:05:50,2709
2027-01-06 19:07:40,215
2027-01-06 19:11:30,2719
2027-01-06 19:13:20,214
2027-01-06 19:21:40,122
2027-01-06 19:36:40,123
2027-01-06 19:51:20,215
2027-01-06 19:52:10,354
2027-01-06 20:06:10,261
2027-01-06 20:21:10,261
2027-01-06 20:36:10,259
2027-01-06 20:38:50,355
2027-01-06 20:53:50,355
2027-01-06 20:55:00,261
2027-01-06 21:10:00,262
2027-01-06 21:25:00,259
2027-01-06 21:29:00,353
2027-01-06 21:44:00,352
2027-01-06 21:45:30,263
2027-01-06 21:49:30,2308
2027-01-06 21:52:00,259
2027-01-06 22:07:00,264
2027-01-06 22:14:30,357
2027-01-06 22:27:30,2368
2027-01-06 22:30:10,2259
2027-01-06 22:43:50,259
2027-01-06 22:44:50,119
2027-01-06 22:59:50,121
2027-01-06 23:03:10,216
2027-01-06 23:18:10,216
2027-01-06 23:18:40,123
2027-01-06 23:24:00,2127
2027-01-06 23:35:00,119
2027-01-06 23:48:10,216
2027-01-07 00:03:10,216
2027-01-07 00:03:30,119
2027-01-07 00:18:30,123
2027-01-07 00:32:30,216
2027-01-07 00:47:30,217
2027-01-07 00:49:10,119
2027-01-07 01:04:10,119
2027-01-07 01:19:10,121
2027-01-07 01:23:30,215
2027-01-07 01:38:30,214
2027-01-07 01:39:00,120
2027-01-07 01:54:00,120
2027-01-07 02:09:00,120
2027-01-07 02:09:30,215
2027-01-07 02:17:30,3218
2027-01-07 02:26:10,3141
2027-01-07 02:41:10,3129
2027-01-07 02:56:10,3116
2027-01-07 02:58:20,3230
2027-01-07 03:13:20,3211
2027-01-07 03:14:50,3109
2027-01-07 03:29:50,3110
2027-01-07 03:44:50,3105
2027-01-07 03:45:10,121
2027-01-07 03:49:00,213
2027-01-07 04:04:00,213
2027-01-07 04:04:30,119
2027-01-07 04:19:30,120
2027-01-07 04:34:30,118
2027-01-07 04:35:40,214
2027-01-07 04:50:40,215
2027-01-07 04:51:20,121
2027-01-07 05:06:20,119
2027-01-07 05:21:20,121
2027-01-07 05:22:40,215
2027-01-07 05:37:00,121
2027-01-07 05:52:00,119
2027-01-07 06:07:00,119
2027-01-07 06:07:30,216
2027-01-07 06:22:30,216
2027-01-07 06:23:50,119
2027-01-07 06:38:50,119
2027-01-07 06:52:30,216
2027-01-07 07:06:30,122
2027-01-07 07:15:50,2172
2027-01-07 07:18:20,123
2027-01-07 07:24:20,971
2027-01-07 07:27:10,120
2027-01-07 07:39:10,216
2027-01-07 07:54:00,121
2027-01-07 08:09:00,118
2027-01-07 08:24:00,120
2027-01-07 08:25:50,217
2027-01-07 08:40:50,213
2027-01-07 08:41:10,120
2027-01-07 08:56:10,121
2027-01-07 09:11:10,122
2027-01-07 09:12:00,217
2027-01-07 09:27:00,215
2027-01-07 09:28:50,123
2027-01-07 09:43:50,119
2027-01-07 09:58:30,213
2027-01-07 10:13:30,217
2027-01-07 10:13:40,121
2027-01-07 10:28:40,119
2027-01-07 10:43:30,217
2027-01-07 10:58:30,216
2027-01-07 10:59:20,121
2027-01-07 11:14:20,119
2027-01-07 11:29:20,118
2027-01-07 11:29:30,213
2027-01-07 11:44:30,120
2027-01-07 11:59:30,120
2027-01-07 12:14:30,119
2027-01-07 12:18:00,214
2027-01-07 12:32:50,121
2027-01-07 12:47:50,119
2027-01-07 13:02:50,119
2027-01-07 13:05:00,218
2027-01-07 13:20:00,214
2027-01-07 13:21:40,119
2027-01-07 13:36:40,121
2027-01-07 13:50:40,212
2027-01-07 14:04:50,122
2027-01-07 14:19:50,118
2027-01-07 14:34:40,214
2027-01-07 14:49:40,213
2027-01-07 14:50:50,119
2027-01-07 15:05:50,119
2027-01-07 15:20:50,121
2027-01-07 15:23:30,215
2027-01-07 15:32:50,2273
2027-01-07 15:36:30,216
2027-01-07 15:38:10,118
2027-01-07 15:53:10,120
2027-01-07 16:08:10,119
2027-01-07 16:08:40,214
2027-01-07 16:23:10,120
2027-01-07 16:38:10,120
2027-01-07 16:53:10,121
2027-01-07 16:54:40,212
2027-01-07 17:08:40,120
2027-01-07 17:23:40,119
2027-01-07 17:38:40,122
2027-01-07 17:41:40,215
2027-01-07 17:56:40,215
2027-01-07 17:58:20,120
2027-01-07 18:13:20,121
2027-01-07 18:28:20,119
2027-01-07 18:33:10,215
2027-01-07 18:48:10,215
2027-01-07 18:49:20,120
2027-01-07 19:04:20,120
2027-01-07 19:19:20,119
2027-01-07 19:24:00,215
2027-01-07 19:26:40,353
2027-01-07 19:38:00,262
2027-01-07 19:53:00,260
2027-01-07 20:08:00,257
2027-01-07 20:08:20,354
2027-01-07 20:23:20,357
2027-01-07 20:25:10,260
2027-01-07 20:40:10,260
2027-01-07 20:55:10,256
2027-01-07 20:58:50,357
2027-01-07 21:13:50,355
2027-01-07 21:14:00,257
2027-01-07 21:29:00,259
2027-01-07 21:44:00,262
2027-01-07 21:48:40,356
2027-01-07 21:50:30,2396
2027-01-07 21:53:20,354
2027-01-07 22:04:30,260
2027-01-07 22:19:30,263
2027-01-07 22:20:40,2261
2027-01-07 22:24:10,2124
2027-01-07 22:35:20,120
2027-01-07 22:38:20,215
2027-01-07 22:53:10,119
2027-01-07 23:08:10,118
2027-01-07 23:15:20,2113
2027-01-07 23:22:50,2212
2027-01-07 23:26:20,217
2027-01-07 23:38:00,120
2027-01-07 23:53:00,121
2027-01-08 00:07:20,216
2027-01-08 00:22:20,120
2027-01-08 00:37:20,119
2027-01-08 00:52:20,123
2027-01-08 00:57:10,217
2027-01-08 01:12:00,122
2027-01-08 01:27:00,123
2027-01-08 01:40:40,217
2027-01-08 01:54:40,120
2027-01-08 02:09:40,120
2027-01-08 02:12:40,3124
2027-01-08 02:24:10,3232
2027-01-08 02:39:10,3207
2027-01-08 02:40:30,3107
2027-01-08 02:55:30,3116
2027-01-08 03:10:30,3120
2027-01-08 03:11:20,3211
2027-01-08 03:26:10,3127
2027-01-08 03:39:10,121
2027-01-08 03:54:10,120
2027-01-08 03:55:10,215
2027-01-08 04:10:10,218
2027-01-08 04:12:00,122
2027-01-08 04:27:00,122
2027-01-08 04:42:00,120
2027-01-08 04:43:20,217
2027-01-08 04:57:50,119
2027-01-08 05:12:50,118
2027-01-08 05:26:40,217
2027-01-08 05:40:40,121
2027-01-08 05:55:40,121
2027-01-08 06:10:10,217
2027-01-08 06:25:10,217
2027-01-08 06:26:10,120
2027-01-08 06:41:10,120
2027-01-08 06:55:40,216
2027-01-08 07:09:40,121
2027-01-08 07:15:10,2171
2027-01-08 07:18:40,118
2027-01-08 07:25:10,977
2027-01-08 07:28:00,119
2027-01-08 07:41:20,214
2027-01-08 07:56:00,121
2027-01-08 08:11:00,120
2027-01-08 08:26:00,121
2027-01-08 08:31:00,218
2027-01-08 08:45:20,122
2027-01-08 09:00:20,119
2027-01-08 09:15:20,120
2027-01-08 09:17:20,215
2027-01-08 09:32:20,217
2027-01-08 09:33:30,119
2027-01-08 09:48:30,119
2027-01-08 10:03:30,118
2027-01-08 10:04:40,216
2027-01-08 10:19:40,216
2027-01-08 10:21:30,121
2027-01-08 10:36:30,121
2027-01-08 10:51:30,119
2027-01-08 10:53:10,214
2027-01-08 11:07:50,119
2027-01-08 11:22:50,122
2027-01-08 11:37:50,121
2027-01-08 11:39:00,213
2027-01-08 11:53:00,121
2027-01-08 12:08:00,120
2027-01-08 12:23:00,120
2027-01-08 12:24:10,216
2027-01-08 12:38:50,119
2027-01-08 12:53:50,120
2027-01-08 13:08:50,119
2027-01-08 13:13:10,214
2027-01-08 13:28:10,214
2027-01-08 13:29:30,121
2027-01-08 13:44:30,121
2027-01-08 13:59:30,120
2027-01-08 14:01:20,213
2027-01-08 14:15:20,123
2027-01-08 14:30:20,120
2027-01-08 14:45:20,120
2027-01-08 14:45:30,216
2027-01-08 15:00:10,122
2027-01-08 15:15:10,120
2027-01-08 15:30:00,212
2027-01-08 15:44:20,2263
2027-01-08 15:44:40,2170
2027-01-08 15:46:50,119
2027-01-08 16:01:50,122
2027-01-08 16:16:50,119
2027-01-08 16:18:50,215
2027-01-08 16:33:10,119
2027-01-08 16:48:10,121
2027-01-08 17:01:50,214
2027-01-08 17:16:50,216
2027-01-08 17:18:30,120
2027-01-08 17:33:30,120
2027-01-08 17:48:30,120
2027-01-08 17:50:50,213
2027-01-08 18:05:50,214
2027-01-08 18:07:40,120
2027-01-08 18:22:40,120
2027-01-08 18:28:30,2628
2027-01-08 18:38:40,2721
2027-01-08 18:40:10,214
2027-01-08 18:44:30,2723
2027-01-08 18:46:20,215
2027-01-08 18:51:00,2719
2027-01-08 18:52:50,217
2027-01-08 18:55:20,119
2027-01-08 18:57:00,2615
2027-01-08 18:58:50,120
2027-01-08 19:02:30,2619
2027-01-08 19:04:20,118
2027-01-08 19:08:40,2624
2027-01-08 19:10:30,120
2027-01-08 19:14:30,2621
2027-01-08 19:16:20,120
2027-01-08 19:20:10,2625
2027-01-08 19:22:00,119
2027-01-08 19:28:10,215
2027-01-08 19:43:10,214
2027-01-08 19:44:30,119
2027-01-08 19:59:30,119
2027-01-08 19:59:50,262
2027-01-08 20:14:50,256
2027-01-08 20:17:50,354
2027-01-08 20:32:50,356
2027-01-08 20:33:10,260
2027-01-08 20:48:10,259
2027-01-08 21:02:10,357
2027-01-08 21:16:40,259
2027-01-08 21:31:40,260
2027-01-08 21:46:40,261
2027-01-08 21:50:50,2307
2027-01-08 21:51:00,2402
2027-01-08 21:54:20,355
2027-01-08 22:07:40,262
2027-01-08 22:22:40,259
2027-01-08 22:24:40,121
2027-01-08 22:39:10,2120
2027-01-08 22:42:10,2213
2027-01-08 22:54:20,213
2027-01-08 22:57:10,122
2027-01-08 23:12:10,121
2027-01-08 23:27:10,120
2027-01-08 23:30:00,215
2027-01-08 23:34:20,2224
2027-01-08 23:45:20,214
2027-01-08 23:46:20,119
2027-01-09 00:01:20,119
2027-01-09 00:16:20,120
2027-01-09 00:19:00,215
2027-01-09 00:34:00,212
2027-01-09 00:35:20,120
2027-01-09 00:50:20,120
2027-01-09 01:05:20,121
2027-01-09 01:07:20,215
2027-01-09 01:22:20,217
2027-01-09 01:23:10,123
2027-01-09 01:38:10,119
2027-01-09 01:53:10,120
2027-01-09 01:56:10,216
2027-01-09 02:08:20,3224
2027-01-09 02:10:50,3120
2027-01-09 02:25:50,3128
2027-01-09 02:40:50,3109
2027-01-09 02:45:30,3222
2027-01-09 03:00:30,3218
2027-01-09 03:02:20,3127
2027-01-09 03:17:20,3124
2027-01-09 03:31:10,3220
2027-01-09 03:46:10,3212
2027-01-09 03:46:30,217
2027-01-09 03:48:00,117
2027-01-09 04:03:00,120
2027-01-09 04:18:00,119
2027-01-09 04:22:50,218
2027-01-09 04:37:50,213
2027-01-09 04:38:50,120
2027-01-09 04:53:50,120
2027-01-09 05:07:30,216
2027-01-09 05:22:30,215
2027-01-09 05:24:10,119
2027-01-09 05:39:10,120
2027-01-09 05:53:20,217
2027-01-09 06:08:20,216
2027-01-09 06:10:10,119
2027-01-09 06:25:10,118
2027-01-09 06:40:10,118
2027-01-09 06:43:00,215
2027-01-09 06:57:10,120
2027-01-09 07:12:10,120
2027-01-09 07:16:20,969
2027-01-09 07:18:50,3021
2027-01-09 07:19:10,2177
2027-01-09 07:21:40,121
2027-01-09 07:26:40,214
2027-01-09 07:41:40,216
2027-01-09 07:42:30,120
2027-01-09 07:57:30,122
2027-01-09 08:12:30,121
2027-01-09 08:14:40,216
2027-01-09 08:29:40,218
2027-01-09 08:30:50,121
2027-01-09 08:45:50,121
2027-01-09 09:00:00,122
