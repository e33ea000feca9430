import ./catalog { Extent, ListedFile, Listing }

fn time_of<E>(work: fn() fails E) -> Duration {
  start = Clock.monotonic()
  work()
  Clock.monotonic() - start
}

test "a drive winds in both directions, and rewinds before it changes tapes" {
  file = ListedFile { name: "a", size: 9, first_copy: [Extent { tape: 1, start: 0, pieces: 9 }] }
  catalog = Catalog(Listing { piece_size: 1, files: [file] })
  var drive = TapeDrive(Speeds { mount: 100s, wind: 1s, read: 10s })
  expect time_of(() => drive.mount(1)) == 100s
  expect time_of(() => _ = drive.read(catalog, 7)) == 17s
  expect time_of(() => _ = drive.read(catalog, 8)) == 10s
  expect time_of(() => _ = drive.read(catalog, 3)) == 16s
  expect time_of(() => drive.mount(2)) == 104s
  expect time_of(() => drive.mount(1)) == 100s
}
