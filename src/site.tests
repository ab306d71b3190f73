import system { FakeDisk }
import ./helpers { at, site_with }

with Fs, Disk, FileInfo, FileControl = FakeDisk.new()

test "only a link to the same path in a layer is ours" {
  site = site_with([
    "a -> /home/settings/variants/work/a",
    "b -> /home/settings/common/a",
    "c -> /home/settings/variants/../c",
    "d -> /home/settings-old/common/d",
  ])
  expect site.locate(at("a/x")) == in_layer(:variant("work"), at("a/x"))
  other = at(each("b", "c", "d"))
  expect site.locate(other) == in_home(other)
}

test "the managed folder's place in the home is known, even below a folder named ~" {
  site = site_with([])
  expect site.store_in_home() == at("settings")
  expect Site { ..site, store_path: "/home/~/dots" }.store_in_home() == at("~/~/dots")
}

test "files are compared to their last byte" {
  long = "x".repeat(2 * chunk_bytes)
  site = site_with(["a = {long}1", "same = {long}1", "other = {long}2", "longer = {long}12"])
  expect site.same_bytes(in_home(at("a")), in_home(at("same")))
  expect not site.same_bytes(in_home(at("a")), in_home(at(each("other", "longer"))))
}

test "a folder reads alike from one that has more, but not from one that has less" {
  site = site_with([
    "app/a = 1",
    "app/b -> /home/settings/common/app/b",
    "settings/common/app/a = 1",
    "settings/common/app/b = 2",
    "settings/common/app/c = 3",
  ])
  app = at("app")
  expect site.reads_alike(in_home(app), in_layer(:common, app), app)
  expect not site.reads_alike(in_layer(:common, app), in_home(app), app)
}
