f8825f8f {"site_text":"site Cross\nerrand A Post the log\nmap\n  ....#...........\n  .....#..........\n  ......#.........\n  .......#........\n  ........#.......\n  .........#......\n  ..........#.....\n  ...........#....\n  ......1.....#...\n  @A...........#..\nvehicle 1 Van\n  C\n  +\nroute 1 north\n  forward right 7\n  reverse right 7\n"}
836e1f42 {"attempt":0,"event":{"act":"wait"}}
e4bc4f3f {"attempt":0,"event":{"act":{"step":"east"}}}
