import system { FakeDisk, FakeEnv }

fn home() -> FakeEnv {
  var env = FakeEnv.new()
  env.vars["HOME"] = "/home/maia"
  env
}

with Env = home(), Fs, Disk, FileInfo, FileControl = FakeDisk.new()

const folder: Path = "/home/maia/.local/share/backward-herd"
const file = "/home/maia/.local/share/backward-herd/best.json"

fn best_of(counts: [(Number, Size)]) -> Best {
  var best = Best.new()
  for (number, hidden) in counts { best.raise(number, hidden) }
  best
}

// What a game that has these counts of its own knows afterward, and whether it saved them.
fn exchanged(counts: [(Number, Size)]) -> (Best, Bool) {
  var best = best_of(counts)
  is_saved = exchange(edit best) == :saved
  (best, is_saved)
}

fn put(contents: Str) {
  io.make_folders(folder)
  io.save(file, contents)
}

test "the file has the higher of each night's counts, as README.md shows it" {
  expect exchanged([]) == (Best.new(), true)
  _ = exchanged([(42, 2), (1, 5)])
  expect exchanged([(1, 0), (42, 3)]) == (best_of([(1, 5), (42, 3)]), true)
  expect io.read_text(file) == `{"best":[{"night":1,"hidden":5},{"night":42,"hidden":3}]}` + "\n"
}

test "a damaged file is left alone, and none of its counts are used" {
  contents = each(
    "moo\n",
    "",
    `{}`,
    `{"best":[{"night":2,"hidden":6},`,
    `{"best":[{"night":2,"hidden":6}]}moo`,
    `{"best":[{"night":2,"hidden":6}],"moo":1}`,
    `{"best":[{"night":2,"hidden":6},{"night":1,"hidden":6}]}`,
    `{"best":[{"night":2,"hidden":6},{"night":29,"hidden":6}]}`,
    `{"best":[{"night":2,"hidden":6},{"night":59,"hidden":7}]}`,
    `{"best":[{"night":2,"hidden":6},{"night":99,"hidden":9}]}`,
    `{"best":[{"night":2,"hidden":6},{"night":1,"hidden":-1}]}`,
    `{"best":[{"night":2,"hidden":6},{"night":1,"hidden":2.5}]}`,
    `{"best":[{"night":2,"hidden":6},{"night":0,"hidden":1}]}`,
    `{"best":[{"night":2,"hidden":6},{"night":100,"hidden":1}]}`,
  )
  put(contents)
  expect exchanged([(1, 3)]) == (best_of([(1, 3)]), false)
  expect io.read_text(file) == contents
}

test "a file that can't be written is still read, and the counts are saved once it can be" {
  put(`{"best":[{"night":2,"hidden":6}]}`)
  room = Fs.free_bytes
  Fs.free_bytes = 0
  var best = best_of([(1, 3)])
  expect exchange(edit best) == :failed and best == best_of([(1, 3), (2, 6)])
  expect io.read_text(file) == `{"best":[{"night":2,"hidden":6}]}`
  Fs.free_bytes = room
  expect exchange(edit best) == :saved and exchanged([]).0 == best
}

test "a pipe in the file's place doesn't hold the game up" {
  io.make_folders(folder)
  file_details.make_pipe(file, 0o600)
  expect exchanged([(1, 3)]) == (best_of([(1, 3)]), false)
}

test "with no home folder, nothing is saved" {
  Env.vars.clear()
  expect exchanged([(1, 3)]) == (best_of([(1, 3)]), false) and Fs.files.is_empty()
}

test "a power cut at any point in a save loses no earlier count" {
  _ = exchanged([(1, 4), (2, 6)])
  Disk.power_loss_after = each(0..14)
  (_, is_saved) = exchanged([(1, 5), (3, 0)])
  Disk.restart(each(0..10))
  (found, can_save) = exchanged([])
  expect can_save
  expect found == best_of([(1, 5), (2, 6), (3, 0)])
    or (not is_saved and found == best_of([(1, 4), (2, 6)]))
}

test "any counts that a player could earn read back the same" (tries: List<(Number, u8)>) {
  counts = tries.map(((number, n)) => (number, Size(n % (Stage.of(number).herd_size() + 1))))
  expect decode(encode(best_of(counts))) == best_of(counts)
}

// A size is in bytes beyond what the file has now.
type Obstacle =
  | largest_file(Int)
  | free_space(Int)
  | no_writes
  | no_syncs
  | read_only_file
  | read_only_folder

fn set_up(obstacle: Obstacle) {
  size = io.read(file).size
  match obstacle {
    :largest_file(more) => Fs.max_file_size = size + more
    :free_space(more) => Fs.free_bytes = size + more
    :no_writes => Fs.fullness = :full
    :no_syncs => Fs.syncs_before_failure = 0
    :read_only_file => file_details.chmod(file, 0o444)
    :read_only_folder => file_details.chmod(folder, 0o555)
  }
}

test "whatever is in the way, a save with nothing new works just when a new best could be saved" {
  counts = List.filled_by(each(0, 1, 40, 98), i => (Number(i + 1), Size(5)))
  _ = exchanged(counts)
  before = copy Fs.files
  more = each(-12, 0, 22, 23, 24, 100)
  set_up(
    each(
      Obstacle.largest_file(more),
      :free_space(more),
      :no_writes,
      :no_syncs,
      :read_only_file,
      :read_only_folder,
    )
  )

  (found, can_save) = exchanged([])
  expect found == best_of(counts) and Fs.files == before
  _ = exchanged([(99, 8)])
  expect can_save == load(file).is_won(99)
}

test "a trial file that a killed game left behind is removed, and nothing else is" {
  _ = exchanged([(1, 5)])
  io.save("{folder}/best.json.bak", "moo")
  before = copy Fs.files
  io.save("{folder}/.trial-7", "moo")
  expect exchanged([]).1 and Fs.files == before
}

test "counts are only called kept if they outlast a power cut, even when a failed save is tried again" {
  _ = exchanged([(1, 4)])
  Fs.syncs_before_failure = each(0..8)
  var best = best_of([(1, 5)])
  is_kept = exchange(edit best).is_kept or exchange(edit best).is_kept
  Disk.restart(each(0..10))
  if is_kept { expect load(file) == best }
}
