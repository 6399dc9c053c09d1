########################################
#,,c,c,,,,,,,,,,...,,,,,,,,,,,,,,,,,,,##
#H,,cc,,,,,,,,,,..,,,,,,,,,,,,,,,,,,,,,#
#,,c,c,,,,,,,,,,...,,,,,,,,,,,,,,,,,,,,#
###########,,,#######,,,###########,,,,#
#,,,######,,,,##,,,##,,,############,,,#
#,,,,,,,,,,,,,#,,,,,#,,,,##,,,,,,,,,,,,#
#,,,,,,,,,,,,,#,,,,,#,,,,#,,,,,,,,,,,,,#
#,,,,,,,,,,,,,#,,,,,#,,,,#,,,,,,,,,,,,,#
#,,,,######,,,##,,,##,,,##,,.,#,,,##,,,#
#,,,##...#######,,,######,,..######,,,,#
#,,,......##,,,,,,,,,........###,,,,,,,#
#,,,......#,,,,,,,,,,........##,,,,,,,,#
#,,,,.....#,,,,,,,,,,.......###,,,,,,,,#
#,,,#######,,,##,,,############,,,##,,,#
################,,,##,,,################
#O==.....,,,,,,,,,,,,,,,,,,,,,,,,,,,,,##
#O==.....,,,,,,,,,,,,,,,,,,,,,,,,,,,,,,#
#O===.....,,,,,,,,,,,,,,,,,,,,,,,,,,,,##
########################################
