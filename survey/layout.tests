import /src/band { WildNumber, band_of }
import /src/sites
import /src/story { Chapter }
import /src/terrain

fn map_of(chapter: Chapter) -> Chart {
  night = chapter.begin(0)
  cows = night.herd.cows.map(cow => cow.at)
  Chart { land: night.land, hermes: night.hermes, cows, cave: night.cave }
}

test "of the first five nights, only the third has a pass that's all rock on its road" {
  chapter = each(Chapter.all)
  map = map_of(chapter)
  expect has_rock_pass(map.land, road_of(map)) == (chapter == :kithairon)
}

test "each night's seed still gives a land that suits its band, and no other band" {
  number = WildNumber(each(6..100))
  band = band_of(number)
  map = terrain.make(sites.site(number).seed, band.cows, band.has_loop)
  expect suits(map, band) and not suits(map, if band == :near { :far } else { :near })
}
