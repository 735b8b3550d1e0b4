// A site for Where the Driver Can't See. Copy it, and draw your own.
// A section starts at the margin, and its rows are indented. A line that starts with // is a note.

site Kestrel Ridge Quarry

// Each cell is 2 m across, and north is up. Columns and rows are counted from 0, at the top left.
//   .  open ground    =  walkway    :  marked crossing    #  rock    %  building
//   @  where the trainee starts    A to Z  an errand's spot    1 to 9  where a vehicle starts
// Rock and buildings hide her. The @ and the letters are walkway too.
map
  ####################%%%%%%%#########%%%%
  ###..............========A...........%%%
  ##...............:....................%%
  ##...............:....................%%
  ##..1............:....................%%
  ##...............:....................%%
  ###..............:.....###............%%
  ####.............=%%%%.####.........B===
  #####............=%%%%..#..........###.=
  ####.............===@=.............###.=
  ##======================================
  ###..............=#%%.........:.......##
  ###..............=#%%.........:.......##
  ###..............=##...3......:.......##
  ###..2...........=###.........:.......##
  ###..............=###.........:.......##
  ####.............=##..........:.......##
  #####D...%%%%%%%==#####.......===C..####

// sign COLUMN ROW TEXT
sign 1 0 FACE
sign 20 0 WEIGHBRIDGE
sign 36 0 CRUSHER
sign 18 7 OFFICE
sign 19 11 BIN
sign 0 17 STOCKPILE
sign 11 17 HOPPER
sign 37 17 TIP

// errand LETTER TASK, in the order that they're done
errand A Take the shift log to the weighbridge
errand B Bring a belt gauge to the crusher
errand C Read the meter on the sump pump
errand D Bag a sample from the stockpile
errand @ Sign back in at the office

// vehicle NUMBER NAME, and then its drawing, facing up. The drawing turns with the vehicle.
//   #  body    C  cab    +  the point that it turns about    x  blind    .  seen
// A blind area that reaches the edge of the drawing carries on outward.
vehicle 1 Haul truck
  .............
  .......xx....
  .....xxxxxx..
  ....xxxxxxxxx
  ....xxxxxxxxx
  .....C##xxxxx
  .....###xxxxx
  .....#+#xxxxx
  ....x###xxxxx
  ....x###.xxxx
  ....xxxxx.xxx
  ...xxxxxxx...
  ..xxxxxxxxx..

// route NUMBER FACING, and then its orders. It has to end as it began, and keep off the walkways
// and the other routes.
//   forward N, reverse N    N cells, at one a second
//   haul N                  N cells forward, at two a second
//   forward left N          a quarter turn with a radius of N cells, in five seconds.
//                           There are also forward right, reverse left and reverse right.
//   load N, tip N           N seconds standing, too loud to hear the radio
//   wait N                  N seconds standing
route 1 east
  load 7
  forward 2
  haul 22
  forward right 2
  wait 1
  reverse left 2
  reverse 3
  tip 6
  forward 2
  haul 22
  forward left 2
  wait 1
  reverse right 2
  reverse 3

vehicle 2 Loader
  ...........
  ....xxx....
  ...xxxxx...
  ...xxxxx...
  ...x###x...
  ....###....
  ....#+#....
  ...x#C#x...
  ..xxxxxxx..
  .xxxxxxxxx.
  ..xxxxxxx..

route 2 west
  load 4
  reverse 5
  reverse right 2
  forward 2
  tip 4
  reverse 2
  forward right 2
  forward 5

vehicle 3 Dump truck
  ...........
  ...........
  .....xx....
  ....xxxxx..
  ....C##xxxx
  ....###xxxx
  ....#+#..xx
  ....###....
  ...x###x...
  ...xxxxx...
  ..xxxxxxx..

route 3 north
  load 6
  reverse right 2
  reverse 10
  tip 5
  haul 10
  forward right 2
