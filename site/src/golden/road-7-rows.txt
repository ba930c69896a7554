rRRgg 0
gYgrb 0
gbyrb 0
grGyy 0
yyGgy 0
yrRgy 0
bbYgg 0
yyrrb 0
rrGgr 0
rgGYr 0
gryyb 0
bbBRb 0
ygRRb 0
byBGr 0
byYgg 0
bbbbr 0
ygRby 0
ggYgb 0
rbyrr -18
yBRbg -36
yRgbb -54
rRbgr -72
yRryr -91
rGgyg -91
RBbrg -91
Rrygy -91
RBgyb -91
gGgrr -91
rGRby -91
yyBbb -91
ybRry -91
ygBYr -91
rrbgr -91
rrrYg -91
yyybb -91
yybGb -72
yrgGb -54
gyrRg -36
gbrYy -18
ybgrr 0
bbyRb 0
grgBR 0
rybGg 0
gyRBg 0
rbGgr 0
ryRby 0
ygBYy 0
rrbrb 0
grgBb 0
rggRg 0
ybrBy 13
rybRg 27
rryYr 41
brbgr 55
rRGyb 69
bGbbg 69
rYgrr 69
grrgy 69
gRggb 69
BBggr 69
Rgggy 69
Rbbgy 69
Rrrby 69
Rgrbr 69
Bygbg 69
Ryrgb 69
Yrbyg 69
bbgrb 69
GGgbg 69
gRgyr 69
bBrgr 55
gRRrr 41
ygBbg 27
rrRgg 13
bgYbg 0
ryrgr 0
bgRrr 0
bgYrb 0
yrrrr 0
brrRb 0
rgGBb 0
grYgr 0
brbrg 0
rrYry 0
rygrr 0
gbRBg 0
rbRRr 12
ygGry 25
rrRbg 37
rgRgr 50
bRBgy 63
gBrrg 63
bRBrg 63
ggRyb 63
bbRrr 63
rgYrr 63
grrgb 63
rRrgr 63
yRgrr 63
rRrrg 63
yBygy 50
rYyrr 37
rbrry 25
YBrbb 12
ygrby 0
yRbrb 0
gBrbg 0
bBgbr 0
rRrrg 0
gYgby 0
rrbrb 0
bGBgb 0
rrRrr 0
gyGGy 0
ygbRr -19
gbrRb -39
gbbRy -59
rrrYb -79
ygbbr -99
grbYg -99
byrrb -99
rgyRr -99
bgrYb -99
ryrrr -99
grbRr -99
gbgGY -99
ryryr -99
ybbrY -99
rrgyb -99
bbyGR -99
rbrYb -99
yrryy -79
yrrGb -59
byrRR -39
ybrbR -19
rrgbR 0
rrbRb 0
rgyYr 0
ybrrr 0
rbBgg 0
ybYyr 0
rrrbr 0
rrGgr 0
yrBRb -18
ybbRr -36
bygBg -54
bgrYr -72
brbrb -91
rrgGr -91
rygRg -91
brrRg -91
yyrRg -91
rryYb -91
yrryy -91
rgRGr -91
rrByb -91
bbBby -91
byBry -72
rrRYr -54
rgyby -36
ygyyr -18
grbRr 0
rryBy 0
ybrRb 0
gyrRr 0
rryRr 0
rgbYr 0
brgrg 0
ryGrr 0
rgRbb 0
rbBrr 16
brGrg 32
byBRb 48
rbBRy 64
byRbr 81
yyRry 81
rrGRb 81
brBGr 81
gyBby 81
rBrgr 81
bYgrr 81
yrrgg 81
bBRrr 64
byYyy 48
bbrrb 32
bbYrb 16
rggrr 0
ygbRy 0
bbgYb 0
rrbbr -18
bbggG -36
rggyR -54
bbyRb -72
bbrBy -90
grbBb -90
gbyRb -90
ybgBg -90
gbrBr -90
rbrYy -90
grggg -90
grYrg -90
gybyb -90
rrRBb -72
gbyGg -54
rgBRr -36
brBrr -18
gRGrb 0
gRybg 0
rRrbb 0
Rbgbr 0
Ryrbr 0
Rybby 11
Brrrb 23
Rybgr 34
Rgyrb 46
GYyby 58
bbbrb 58
rRrby 58
gBrgy 58
bYgbr 58
grbgr 58
bGybb 58
gRryr 58
gGyyr 46
yRbbr 34
rRrrr 23
rRyyr 11
rrYgr 0
rrryb 0
rbGGr 0
bryRb 0
bbrRB 0
grgrY 0
yrrby 0
bbrbB 0
bybgY 0
brggr 0
brYBr 0
yryyg -11
rrByy -22
