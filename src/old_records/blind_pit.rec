fd90d22f {"site_text":"site Pit\nerrand A Post the log\nmap\n  .......A.........\n  .......:.........\n  .1.....:.........\n  .......:.........\n  .......@.....2...\nvehicle 1 Van\n  xxx\n  xCx\n  x+x\n  xxx\nroute 1 east\n  load 5\n  forward 6\n  reverse 6\nvehicle 2 Tipper\n  ...\n  .C.\n  .+.\n  .x.\nroute 2 west\n  reverse 2\n  tip 4\n  forward 2\n"}
d29b60fc {"attempt":0,"event":{"act":{"step":"north"}}}
a26927f6 {"attempt":0,"event":{"act":"wait"}}
e3ad66e4 {"attempt":0,"event":{"act":"wait"}}
cd56d0c2 {"attempt":0,"event":{"act":"wait"}}
8e9b87e2 {"attempt":0,"event":{"act":{"radio":1}}}
ae68e6c4 {"attempt":0,"event":{"answer":[0,true]}}
56dcb4c1 {"attempt":0,"event":{"answer":[1,true]}}
c1ff8cc4 {"attempt":0,"event":{"act":{"step":"north"}}}
32385761 {"attempt":0,"event":{"act":{"radio":1}}}
3bcfd8fb {"attempt":0,"event":{"act":"wait"}}
4c676abb {"attempt":0,"event":{"act":"wait"}}
5b73a734 {"attempt":0,"event":{"act":"wait"}}
859d481e {"attempt":0,"event":{"act":"wait"}}
1846f874 {"attempt":0,"event":{"act":"wait"}}
869cde20 {"attempt":0,"event":{"act":"wait"}}
b76de883 {"attempt":0,"event":{"act":"wait"}}
1cf7a8ac {"attempt":0,"event":{"act":"wait"}}
8f642324 {"attempt":0,"event":{"act":"wait"}}
8f1cbfbb {"attempt":0,"event":{"act":"wait"}}
3d8719ab {"attempt":0,"event":{"act":"wait"}}
78122e7c {"attempt":0,"event":{"act":"wait"}}
1b865658 {"attempt":0,"event":{"act":"wait"}}
67b692db {"attempt":0,"event":{"act":"wait"}}
a3cd66b8 {"attempt":0,"event":{"act":"wait"}}
5b7a8955 {"attempt":0,"event":{"act":"wait"}}
787e56a7 {"attempt":0,"event":{"act":"wait"}}
f4a29494 {"attempt":0,"event":{"act":"wait"}}
3d63e677 {"attempt":0,"event":{"act":"wait"}}
d32cce51 {"attempt":0,"event":{"act":"wait"}}
db946e71 {"attempt":0,"event":{"act":"wait"}}
444fe311 {"attempt":0,"event":{"act":"wait"}}
6b0fd354 {"attempt":0,"event":{"act":"wait"}}
37c102d0 {"attempt":0,"event":{"act":"wait"}}
e5be3aab {"attempt":0,"event":{"act":"wait"}}
c503ee25 {"attempt":0,"event":{"act":"wait"}}
9301f18a {"attempt":0,"event":{"act":"wait"}}
b0f5e39b {"attempt":0,"event":{"act":"wait"}}
60494b10 {"attempt":0,"event":{"act":"wait"}}
d1afa294 {"attempt":0,"event":{"act":"wait"}}
ed8d18dc {"attempt":0,"event":{"act":"wait"}}
e6e6113a {"attempt":0,"event":{"act":"wait"}}
1f850549 {"attempt":0,"event":{"act":"wait"}}
857af9bb {"attempt":0,"event":{"act":"wait"}}
127167f4 {"attempt":0,"event":{"act":"wait"}}
e5b148f2 {"attempt":0,"event":{"act":"wait"}}
8242a622 {"attempt":0,"event":{"act":"wait"}}
0225a3a2 {"attempt":0,"event":{"act":"wait"}}
78380cb1 {"attempt":0,"event":{"act":"wait"}}
b49c5afe {"attempt":0,"event":{"act":"wait"}}
fd761a53 {"attempt":0,"event":{"act":"wait"}}
ac995961 {"attempt":0,"event":{"act":"wait"}}
df9e4830 {"attempt":0,"event":{"act":"wait"}}
dc562ec2 {"attempt":0,"event":{"act":"wait"}}
f28ad9a3 {"attempt":0,"event":{"act":"wait"}}
f2984924 {"attempt":0,"event":{"act":"wait"}}
f8eeb6b6 {"attempt":0,"event":{"act":"wait"}}
42244512 {"attempt":0,"event":{"act":"wait"}}
b7f3399f {"attempt":0,"event":{"act":"wait"}}
34e2f483 {"attempt":0,"event":{"act":"wait"}}
c4055eaa {"attempt":0,"event":{"act":"wait"}}
f76efa28 {"attempt":0,"event":{"act":"wait"}}
c17437eb {"attempt":0,"event":{"act":"wait"}}
1ef64c19 {"attempt":0,"event":{"act":"wait"}}
15e99075 {"attempt":0,"event":{"act":"wait"}}
9e59a6c1 {"attempt":0,"event":{"act":"wait"}}
f2a9301c {"attempt":0,"event":{"act":"wait"}}
0be9b193 {"attempt":0,"event":{"act":"wait"}}
492962cd {"attempt":0,"event":{"act":"wait"}}
cc2d086c {"attempt":0,"event":{"act":"wait"}}
1ff5fa01 {"attempt":0,"event":{"act":{"step":"north"}}}
0e32780b {"attempt":0,"event":{"act":{"step":"north"}}}
