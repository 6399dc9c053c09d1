########################################
##,,,,,,,.......,,,,##...,,,##========O#
#,,,,,,,,.......,,,,#.....,,,#========O#
#,,,,,,,,.......,,,,#.....,,,#========O#
#,,,,#,,,##...#######....#,,,##==..#####
#,,,######....##...#....##.,.##.=.######
#,,,,##.......##........#....##.......##
#,,,,#........##........#....##........#
#,,,,#........##.......##....###.......#
#,,,##....#...##....######...######....#
######...#######...#######...#######...#
##,,.........................#,,,,.....#
#,,,.........................#,,,,.....#
#,,,.........................#,,,,.....#
#ccc,################...##...##,,,##...#
#,cc##,,,##,,,##,,,#######...######....#
#c,c,#,,,,,,,,,,,,,,,,,,.......,,,.....#
#,,,,#,,,,,,,,,,,,,,,,,,.......,,,,,...#
#,H,,##,,,,,,,,,,,,,,,,,.......,,,,...##
########################################
