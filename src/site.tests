import system { FakeDisk }
import ./helpers { at, home_file, site_with }

with Fs, Disk, FileInfo, FileControl = FakeDisk.new()

test "only a link to the same path in a layer is ours" {
  site = site_with([
    "a -> /home/settings/variants/work/a",
    "b -> /home/settings/common/a",
    "c -> /home/settings/variants/../c",
    "d -> /home/settings-old/common/d",
  ])
  expect site.locate(at("a/x")) == in_layer(:variant("work"), at("a/x"))
  other = at(each("b", "c", "d"))
  expect site.locate(other) == in_home(other)
}

test "the managed folder's place in the home is known, even below a folder named ~" {
  site = site_with([])
  expect site.store_in_home() == at("settings")
  expect Site { ..site, store_path: "/home/~/dots" }.store_in_home() == at("~/~/dots")
}

test "files are compared to their last byte" {
  long = "x".repeat(2 * chunk_bytes)
  site = site_with(["a = {long}1", "same = {long}1", "other = {long}2", "longer = {long}12"])
  expect site.same_bytes(in_home(at("a")), in_home(at("same")))
  expect not site.same_bytes(in_home(at("a")), in_home(at(each("other", "longer"))))
}

test "a folder reads alike from one that has more, but not from one that has less" {
  site = site_with([
    "app/a = 1",
    "app/b -> /home/settings/common/app/b",
    "settings/common/app/a = 1",
    "settings/common/app/b = 2",
    "settings/common/app/c = 3",
  ])
  app = at("app")
  expect site.reads_alike(in_home(app), in_layer(:common, app), app)
  expect not site.reads_alike(in_layer(:common, app), in_home(app), app)
}

test "an empty folder doesn't read alike from a file, or from nothing" {
  site = site_with(["a/", "b/", "settings/common/a = 1"])
  path = at(each("a", "b"))
  expect not site.reads_alike(in_home(path), in_layer(:common, path), path)
}

test "a link is spare only if the same link is kept, and a pipe never is" {
  site = site_with([
    "same -> x",
    "settings/common/same -> x",
    "other -> x",
    "settings/common/other -> y",
  ])
  for path in ["pipe", "settings/common/pipe"] { file_details.make_pipe(home_file(path), 0o600) }
  path = at(each("same", "other", "pipe"))
  expect site.is_spare(in_home(path), in_layer(:common, path), path) == (path == at("same"))
}

test "the search for traces leaves out the managed folder" {
  site = site_with(["config/dots/.adopt-spare/"])
  expect site.has_traces_below(at("config"))
  expect not Site { ..site, store_path: "/home/config/dots" }.has_traces_below(
    at(each("config", "config/dots"))
  )
}
