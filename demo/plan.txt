Hilltop: tagging list
species     feet  grade    trees  cut in  order  customer
Fraser fir     6  premium    167  2027    R-1    Miller's Garden
Fraser fir     6  premium    333  2029    C-1    Miller's Garden
Fraser fir     7  no. 1      200  2027    R-1    Miller's Garden

Creekside: tagging list
species     feet  grade  trees  cut in  order  customer
Fraser fir     4  no. 1    299  2031    C-2    City Lots
Fraser fir     4  no. 1      1  no tag
Balsam fir   6.5  no. 1     33  2027    R-1    Miller's Garden  (substitute)
Balsam fir   6.5  no. 1    145  2027    R-2    City Lots
Balsam fir   6.5  no. 1     72  2027    R-3    Scout Troop

Roadside: 400 trees set aside for cut-your-own

Requests
year  order  customer         ordered  tagged  expected  short
2027  R-1    Miller's Garden      400     400       400      0
2027  R-2    City Lots            200     145       145     55
2027  R-3    Scout Troop          100      72        72     28

Forecast for signed contracts
year  order  customer         ordered  tagged  expected  short
2029  C-1    Miller's Garden      300     333       300      0
2031  C-2    City Lots            250     299       196     54
Shortage in 2031: 54 trees
