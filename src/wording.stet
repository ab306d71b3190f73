// The lines that describe a plan to the user.
import ./changes { Refusal }
import ./home_path { HomePath, spare_name }
import ./obstacles { Obstacle }
import ./plan { Part, Remark, Step }
import ./routes { Alias }
import ./rules { Layer, Tie }
import ./site { Site }

pub fn step_lines(step: Step) -> List<Text> {
  match step {
    :sweep(:drafts(_)) => ["sweep   the draft that an interrupted run left"]
    :sweep(:spares(folder)) => [line("sweep", folder.child(spare_name))]
    :store(cleared, from) => {
      to = layer_name(cleared.layer)
      if from is some(layer) {
        [line("copy", cleared.path, " from {layer_name(layer)} to {to}")]
      } else {
        [line("move", cleared.path, " to {to}")]
      }
    }
    :close_above(_) => []
    :set_mode(cleared, mode) => [
      line("chmod", cleared.path, " in {layer_name(cleared.layer)} to {mode.to_radix(8, 3)}"),
    ]
    :create(parts) | :replace(parts) => parts.map(part => part_line(part))
    :evict(path, layer) => [line("remove", path, " from {layer_name(layer)}, since it's local")]
    :unlink(path) => [line("unlink", path, ", whose managed copy is gone")]
  }
}

fn part_line(part: Part) -> Text {
  match part {
    :link(cleared) => {
      slash = if cleared.is_folder { "/" } else { "" }
      line("link", cleared.path, "{slash} to {layer_name(cleared.layer)}")
    }
    :folder(path, _) => line("mkdir", path)
    :file(path, _) | :symlink(path, _) => line("restore", path)
  }
}

fn explanation(remark: Remark) -> Text {
  match remark {
    :local => "stays local"
    :released => "is released on this machine"
    :still_a_link => "stays a symbolic link, since it isn't one of this managed folder's"
    :not_a_file => "isn't adopted, since it's a symbolic link or a special file"
    :split_for_local => "is split, to leave room for local files"
    :split_for_release => "is split, since part of it is released"
    :split_for_variant => "is split, since part of it is in another layer"
    :split_for_others => "is split, since part of it can't be moved"
    :absent => "is listed, but is neither here nor in the managed folder"
    :left_in(layer) => "is local, but {layer_name(layer)} has another version for you to remove"
  }
}

pub fn remark_line(path: HomePath, remark: Remark) -> Text {
  line("note", path, " {explanation(remark)}")
}

pub fn obstacle_line(obstacle: Obstacle, folders: Site) -> Text {
  match obstacle {
    :differs(now, wanted) =>
      "{folders.shown(now)} differs from {folders.shown(wanted)}, so delete the one you don't want"
    :only_copy(location) => refusal_line(:not_spare(location), folders)
    :not_adoptable(path) => "{path.shown()} is listed, but it's a symbolic link or a special file"
    :not_a_folder(path) => "{path.shown()} isn't an ordinary folder, but a path in it is listed"
    :mark_behind_link(path) =>
      "{path.shown()} is a symbolic link, so mark what's local in it by its real path"
    :local_by_link(Alias { path, real }) =>
      "{path.shown()} is local but leads to {real.shown()}, so give that a local or an adopt line"
    :misspelled(path) => "{path.shown()} is spelled another way on this disk, so spell both alike"
    :special_in_store(location) =>
      "{folders.shown(location)} is a special file that can't be moved home, so remove it first"
    :link_would_break(path) =>
      "{path.shown()} is a symbolic link to the managed copy of something local, so change it first"
    :link_climbs_out(path) => "{path.shown()} is a symbolic link whose .. would lead elsewhere afterward, so change it first"
    :link_would_change(path) =>
      "{path.shown()} is a symbolic link that would lead elsewhere from outside the managed folder"
  }
}

pub fn refusal_line(refusal: Refusal, folders: Site) -> Text {
  match refusal {
    :in_use(location) => "{folders.shown(location)} is open for writing, so close its program first"
    :changed(location) => "{folders.shown(location)} changed after the plan was made"
    :cannot_swap(location) =>
      "{folders.shown(location)} is on a disk that can't swap two names in one step"
    :saved_meanwhile(path) =>
      "{path.shown()} changed as it was replaced, so compare it with the managed copy that it had"
    :not_spare(location) =>
      "{folders.shown(location)} holds bytes that are nowhere else, so look at it and remove it"
  }
}

pub fn tie_line(tie: Tie) -> Text {
  variants = [tie.first, tie.second].map(variant => "{variant.name} (line {variant.line})")
  "{tie.path.shown()}: the variants {variants.join(" and ")} tie on this machine"
}

fn line(verb: Str, path: HomePath, rest: Str = "") -> Text {
  "{verb.pad_end(7)} {path.shown()}{rest}"
}

fn layer_name(layer: Layer) -> Text { site.in_layer(layer, HomePath {}).at }
