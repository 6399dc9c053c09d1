########################################
##.......,,,,####..............,,,ccc,,#
#........,,,,,##...............,,,cc,,H#
#.........,,.,##......,........,,,ccc,,#
#....#####....##...##...##...#######,,,#
#...##===##...#######...##....#...######
#...#====.........##,,,,,#.........##,##
#...#====..........#,,,,,#.........#,,,#
#...#====..........#,,,,,#.........#,,,#
#.,,##====#####....##,,,##...#....##,,,#
#,,,##===##,,,##...############...##,,,#
#,,,##===##,,,,#.......##,,,,.....,,,,,#
#,,,##===##,,,,#........#,,,,.....,,,,,#
#,,,##===##,,,,#........#,,,,.....,,,,,#
#,,,##===##,.,##...#....##,,,##...##,,,#
#####====##...,#...##....#####....##,,,#
#O========#........#...======......#...#
#O========#........#.....====......#...#
#O========##......##......====.....##.##
########################################
