import system { FakeDisk }

with Fs, Disk, FileInfo, FileControl = FakeDisk.new()

fn make_tree() {
  for folder in ["out/copies", "outer", "run/deep"] { io.make_folders(system.any_path(folder)) }
  file_details.make_symlink("/here/out", "absolute")
  file_details.make_symlink("../out/later", "run/dangling")
  file_details.make_symlink("run/deep", "deep")
  file_details.make_symlink("missing/../loop", "loop")
}

test "a folder's inside is found however it's spelled" {
  make_tree()
  path = each(
    "out",
    "./out//",
    "/../here/out/",
    "out/new/newer",
    "run/../out",
    "missing/../out/copies",
    "absolute/new",
    "run/dangling/new",
    "deep/../../out",
    "missing/../absolute",
  )

  expect is_within(path, each("out", "absolute"))
}

test "what only looks like a folder's inside isn't" {
  make_tree()
  expect not is_within(each("", "/", "outer", "out/..", "out/new/../../run", "deep/../out"), "out")
}

test "a loop of links is refused" {
  make_tree()
  expect is_within("loop", "out") fails io.Error { reason: :invalid, .. }
}

test "two spellings of a name are the same, though nothing is there" {
  make_tree()
  expect is_same("out/later", each("/here/out/later", "absolute/later", "run/dangling"))
  expect not is_same("out/later", each("out/late", "outer/later", "later", "missing/later"))
}
