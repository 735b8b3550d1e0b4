71118dc5 {"site_text":"site Pit\nerrand A Post the log\nmap\n  .................\n  .......A.........\n  .1.....:.........\n  .......:.........\n  .......@.....2...\nvehicle 1 Van\n  ...\n  .C.\n  .+.\n  .x.\nroute 1 east\n  load 5\n  forward 6\n  reverse 6\nvehicle 2 Tipper\n  ...\n  .C.\n  .+.\n  .x.\nroute 2 west\n  reverse 2\n  tip 4\n  forward 2\n"}
5ac9d46f {"attempt":0,"event":{"act":"wave"}}
b195afe1 {"attempt":0,"event":{"act":{"step":"north"}}}
c4eead54 {"attempt":0,"event":{"answer":[0,true]}}
c548156e {"attempt":0,"event":{"answer":[1,true]}}
da760ef2 {"attempt":0,"event":{"act":{"step":"north"}}}
d1607938 {"attempt":0,"event":{"act":{"radio":1}}}
71cb3743 {"attempt":0,"event":{"act":{"step":"north"}}}
