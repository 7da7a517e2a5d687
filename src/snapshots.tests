import system { FakeDisk }

with Fs, Disk, FileInfo, FileControl = FakeDisk.new()

test "a finished file is read, even through a link" {
  io.save("a", "1 2 3")
  file_details.make_symlink("a", "latest")
  expect read_finished(each("a", "latest")) == "1 2 3".bytes
}

test "only a regular file is a layout" {
  io.make_folders("folder")
  expect read_finished(each("missing", "folder", "")) fails io.Error { .. }
}

test "a file that's open for writing is refused, even through a link" {
  file = io.create_new("a", replacing: none)
  file.add("1 2")
  file_details.make_symlink("a", "latest")
  expect read_finished(each("a", "latest")) fails StillBeingWritten.open
  file.close()
}
