########################################
##=============##=======.......=======##
#==============#========.......========#
#==============#========.......========#
#====######===##====######...######=...#
#===############===#######...#######...#
#====##================###....##==.....#
#====#==================##....#==......#
#====#==================##....#===.....#
#=..##...=#...######====##...##====#...#
#=...#...##...=######===##...##===##...#
#........##...,,,,##====#....#====#....#
#........##...,,,,,#====#....#====#....#
#........##.....,,,#====#....#====#....#
#...##...##...#....##===##,,,##===##==.#
#####....#######...##===##,,,######====#
#,,ccc,,,,##.......#=====#,,,##O=======#
#H,,cc,,,,#........#=====#,,,##O=======#
#,,c,c,,,,##......##=====##,###O======##
########################################
