########################################
##,,,.............##..............,,,,##
#,,,...............#.............,,,,,,#
#,,,...............#..............,,,,,#
#,,,##...##...#....##...##...##...#.,,,#
###########...##...#######...#######,,,#
#,,c,c,,,.....#.....##.............#,,,#
#H,,c,,,,.....#.....#..............#,,,#
#,,c,c,,,.....#...,.#..............#,,,#
#,,,#######...##.,,##....#####....##,,,#
######...#....##.,,##...##,,,##....#####
#####..........#,,,,#....#,,,,#...====##
#####..........#,,,,#....#,,,,#..======#
#####..........#,,,,#....#,,,,##...====#
######....#...##,,,##...##...######.===#
######...############...##...##,,,##===#
######.........................,,,,#===#
######.........................,,,,#===#
#######........................,,,,#OOO#
########################################
