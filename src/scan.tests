import file_details
import system { FakeDisk }

with Fs, Disk, FileInfo, FileControl = FakeDisk.new()

fn sizes(listing: Listing) -> List<Text> { listing.files.map(file => "{file.path} {file.size}") }

test "files are listed at any depth, with their sizes" {
  Fs.write_file("r/a/b/1.exr", "abc")
  Fs.write_file("r/2.exr", "")
  expect sizes(list("r")) == ["2.exr 0", "a/b/1.exr 3"]
}

test "hidden files and folders are skipped, and named" {
  Fs.write_file("r/.trash/1.exr", "abc")
  Fs.write_file("r/a/._1.exr", "abc")
  listing = list("r")
  expect listing.files.is_empty()
  expect listing.skipped.map(entry => entry.path) == [".trash", "a/._1.exr"]
}

test "a folder that can't be read is reported, and the rest is listed" {
  Fs.write_file("r/a/1.exr", "abc")
  Fs.write_file("r/b/1.exr", "abc")
  file_details.chmod("r/a", 0)
  listing = list("r")
  expect sizes(listing) == ["b/1.exr 3"]
  expect listing.unreadable.map(entry => entry.path) == ["a"]
}

test "a link has its target's size, and a broken one is empty" {
  Fs.write_file("r/v1/1.exr", "abc")
  file_details.make_symlink("1.exr", "r/v1/2.exr")
  file_details.make_symlink("gone.exr", "r/v1/3.exr")
  file_details.make_symlink("v1", "r/latest")
  listing = list("r")
  expect sizes(listing) == ["v1/1.exr 3", "v1/2.exr 3", "v1/3.exr 0"]
  expect listing.skipped.map(entry => entry.path) == ["latest"]
}

test "a link out of the folder is reported, and supplies nothing" {
  Fs.write_file("elsewhere.exr", "abc")
  Fs.write_file("r/1.exr", "abc")
  file_details.make_symlink("../elsewhere.exr", "r/2.exr")
  listing = list("r")
  expect sizes(listing) == ["1.exr 3", "2.exr 0"]
  expect listing.unreadable.map(entry => entry.path) == ["2.exr"]
}

test "a missing folder is a failure" { expect list("r") fails io.Error { reason: :missing, .. } }
