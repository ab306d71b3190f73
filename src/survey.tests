import system { FakeDisk }
import ./helpers { rules_of, site_with }

with Fs, Disk, FileInfo, FileControl = FakeDisk.new()

fn flattened(nodes: [Node]) -> List<Node> {
  nodes.flat_map(node => [node] + flattened(node.children))
}

fn nodes_of(list: Str, things: [Str]) -> List<Node> {
  flattened(take_survey(site_with(things), rules_of(list), [HomePath {}]).top)
}

test "caches, unlisted folders and settled links aren't entered" {
  nodes = nodes_of("adopt app\nlocal app/cache\nadopt vim", [
    "app/cache/blob = 1",
    "app/themes/dark = 2",
    "photos/cat = 3",
    "settings/common/vim/vimrc = 4",
    "vim -> /home/settings/common/vim",
  ])
  expect nodes.map(node => node.path.relative())
    == ["app", "app/cache", "app/themes", "app/themes/dark", "photos", "settings", "vim"]
}

test "a local folder is entered only on the way to a link of ours, and never the managed one" {
  nodes = nodes_of("local app\nlocal settings", [
    "app/cache/link -> /home/settings/common/elsewhere",
    "app/sub/t -> /home/settings/common/app/sub/t",
    "settings/.adopt-draft/",
  ])
  expect nodes.map(node => node.path.relative())
    == ["app", "app/cache", "app/sub", "app/sub/t", "settings"]
}

test "a path is compared with the layer that it belongs in" {
  nodes = nodes_of("adopt same\nadopt other\nadopt kind\nvariant moved work host=desk", [
    "same = 1",
    "settings/common/same = 1",
    "other = 1",
    "settings/common/other = 2",
    "kind/",
    "settings/common/kind = 1",
    "moved -> /home/settings/common/moved",
    "settings/common/moved = 1",
    "settings/variants/work/moved = 2",
  ])
  expect nodes.filter(node => node.differs).map(node => node.path.relative())
    == ["kind", "moved", "other"]
}
