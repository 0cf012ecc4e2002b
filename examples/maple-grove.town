# A subdivision at 1:87, on a table of about 3m by 2m. All its streets are one-way.
#
#   Gate ---MapleAve---> Square ---MarketSt---> Library ---ElmSt---> Pond
#    ^ ^                   |                                         |  |
#    | |                 MillLn                                   BirchCt LakeDr
#    | |                   v                                         |  |
#    | +-----CedarLn---- Green <-------------------------------------+  |
#    |                     |                                            |
#  OakSt                 ParkRd                                         |
#    |                     v                                            v
#   Yard <---WillowWay-- Corner <---HillRd--- School <---AshSt------- Bridge
#
# Two sidings lead from Yard, through the chargers, to Gate.

town MapleGrove

junction Gate
junction Square size 12cm
junction Pond
junction Bridge
junction Green
junction Corner
junction Yard
stop Library wait 20s
stop School
charger BayOne time 25min
charger BayTwo time 25min

wire MapleAve  from Gate    to Square  length 120cm
wire MarketSt  from Square  to Library length 70cm
wire ElmSt     from Library to Pond    length 80cm
wire LakeDr    from Pond    to Bridge  length 160cm
wire AshSt     from Bridge  to School  length 80cm
wire HillRd    from School  to Corner  length 70cm
wire WillowWay from Corner  to Yard    length 120cm
wire OakSt     from Yard    to Gate    length 160cm
wire MillLn    from Square  to Green   length 75cm
wire BirchCt   from Pond    to Green   length 190cm
wire CedarLn   from Green   to Gate    length 170cm
wire ParkRd    from Green   to Corner  length 75cm

wire InOne     from Yard    to BayOne  length 90cm
wire OutOne    from BayOne  to Gate    length 80cm
wire InTwo     from Yard    to BayTwo  length 95cm
wire OutTwo    from BayTwo  to Gate    length 85cm

bus shuttle on MapleAve  stops Library,School
car red     on MapleAve
car blue    on ElmSt     speed 170mm/s
car silver  on LakeDr
car white   on BirchCt   speed 140mm/s
car taxi    on WillowWay speed 180mm/s
car mail    on OakSt     length 70mm speed 130mm/s
car movers  on CedarLn   length 110mm speed 110mm/s range 1500m wear 10%
