0f760f8e {"site_text":"site Yard\nerrand A Post the log\nmap\n  .......A....\n  .......:....\n  .1.....:....\n  .......:....\n  .......@....\nvehicle 1 Van\n  ...\n  .C.\n  .+.\n  .x.\nroute 1 east\n  forward 8\n  reverse 8\n"}
6f542b60 {"attempt":0,"event":{"act":{"radio":1}}}
894d0011 {"attempt":0,"event":{"act":{"step":"north"}}}
49eb6feb {"attempt":0,"event":{"answer":[0,true]}}
ca480b63 {"attempt":0,"event":{"act":{"step":"north"}}}
c8fc590e {"attempt":0,"event":{"act":{"step":"north"}}}
d3630c2b {"attempt":0,"event":{"act":{"radio":1}}}
7da975c7 {"attempt":0,"event":{"act":{"step":"north"}}}
15065cd9 {"attempt":1,"event":{"act":{"step":"north"}}}
92817dda {"attempt":1,"event":{"act":"wait"}}
282e6e6a {"attempt":1,"event":{"answer":[0,true]}}
43fdc326 {"attempt":1,"event":{"act":{"step":"north"}}}
