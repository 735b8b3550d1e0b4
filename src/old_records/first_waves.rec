0a8de002 {"site_text":"site Yard\nerrand A Go\nmap\n  A......\n  .@.1...\n  .......\nvehicle 1 Van\n  .C.\n  .+.\n  .x.\nroute 1 east\n  load 9\n"}
4d712a46 {"attempt":0,"event":{"act":"wave"}}
ce69e8e9 {"attempt":0,"event":{"act":{"step":"north"}}}
153a9464 {"attempt":0,"event":{"act":"wave"}}
6c0ccf48 {"attempt":0,"event":{"act":{"radio":1}}}
ca16f6df {"attempt":0,"event":{"act":{"step":"west"}}}
