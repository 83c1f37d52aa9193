train,vehicle,from,departs,to,arrives
2F01,156-01,Marlow,06:40,Fellside,07:13
2F02,156-01,Fellside,07:18,Marlow,07:50
2S01,156-02,Marlow,07:56,Saltby,08:29
2F03,156-01,Marlow,08:22,Fellside,08:55
2S02,156-02,Saltby,08:34,Marlow,09:06
2F04,156-01,Fellside,09:00,Marlow,09:32
2N01,158-03,Marlow,09:12,Norton,09:45
2S03,156-02,Marlow,09:38,Saltby,10:11
2N02,158-03,Norton,09:50,Marlow,10:22
2S04,156-02,Saltby,10:16,Marlow,10:48
2F05,156-01,Marlow,10:28,Fellside,11:01
2N03,158-03,Marlow,10:54,Norton,11:27
2F06,156-01,Fellside,11:06,Marlow,11:38
2N04,158-03,Norton,11:32,Marlow,12:04
2S05,156-02,Marlow,11:44,Saltby,12:17
2F07,156-01,Marlow,12:10,Fellside,12:43
2S06,156-02,Saltby,12:22,Marlow,12:54
2F08,156-01,Fellside,12:48,Marlow,13:20
2N05,158-03,Marlow,13:00,Norton,13:33
2S07,156-02,Marlow,13:26,Saltby,13:59
2N06,158-03,Norton,13:38,Marlow,14:10
2S08,156-02,Saltby,14:04,Marlow,14:36
2F09,156-01,Marlow,14:16,Fellside,14:49
2N07,158-03,Marlow,14:42,Norton,15:15
2F10,156-01,Fellside,14:54,Marlow,15:26
2N08,158-03,Norton,15:20,Marlow,15:52
2S09,156-02,Marlow,15:32,Saltby,16:05
2F11,156-01,Marlow,15:58,Fellside,16:31
2S10,156-02,Saltby,16:10,Marlow,16:42
2F12,156-01,Fellside,16:36,Marlow,17:08
2N09,158-03,Marlow,16:48,Norton,17:21
2S11,156-02,Marlow,17:14,Saltby,17:47
2N10,158-03,Norton,17:26,Marlow,17:58
2S12,156-02,Saltby,17:52,Marlow,18:24
2F13,156-01,Marlow,18:04,Fellside,18:37
2N11,158-03,Marlow,18:30,Norton,19:03
2F14,156-01,Fellside,18:42,Marlow,19:14
2N12,158-03,Norton,19:08,Marlow,19:40
2S13,156-02,Marlow,19:20,Saltby,19:53
2F15,156-01,Marlow,19:46,Fellside,20:19
2S14,156-02,Saltby,19:58,Marlow,20:30
2F16,156-01,Fellside,20:24,Marlow,20:56
