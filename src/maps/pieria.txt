########################################
##,,,...........,,,,#####...........,,##
#,,,,,..........,,,,#####............,,#
#,,,,...........,,,,#####...........,,,#
#,,,##...##...##,,,#######....#...##,,,#
###########...#######...##...###########
#,,c,c,,,.....#######..............#####
#H,,c,,,,.....#######..............#####
#,,c,c,,,.....#######..............#####
#,,,##,,,##...#######....#####....######
###########....#...##...#######....#####
##,,,#####..............######......==O#
#,,,,#####..............######......==O#
#,,,,#####..............######.....===O#
#,,.#######...##...##...#######...######
#,...#...###########....################
#.........======........################
#..........=====........################
##........=====........#################
########################################
