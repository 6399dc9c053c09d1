import /src/sites

const sites_file: [u8] = embed "../src/sites.stet"

test "given the sites that the game has, the survey prints src/sites.stet as it is" {
  expect "{source_file(sites.site)}\n".bytes == sites_file
}
