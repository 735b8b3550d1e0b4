30b1d578 {"site_text":"site Cross\nerrand A Post the log\nmap\n  ................\n  ................\n  ................\n  ................\n  ................\n  ................\n  ................\n  ................\n  ......1..2......\n  @A..............\nvehicle 1 Van\n  C\n  +\nroute 1 north\n  forward right 7\n  reverse right 7\nvehicle 2 Van\n  C\n  +\nroute 2 north\n  forward left 7\n  reverse left 7\n"}
2997ea2e {"attempt":0,"event":{"act":"wait"}}
4e0a3203 {"attempt":0,"event":{"act":{"step":"east"}}}
