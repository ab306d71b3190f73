// What the list means for each path on one machine.
import ./home_path { HomePath }
import ./list_file { Listing }
import ./machine { Machine, Variant }
import ./marks { Mark }

// A part of the managed folder. Each is laid out like the home folder.
pub type Layer = common | variant(Text)

pub type Role = local | released | adopted(Layer) | unlisted

pub data Winner { path: HomePath, name: Text }

// `listed` has each path that's adopted on this machine, whether by itself or as a variant.
pub data Rules {
  listed: List<HomePath>,
  winners: List<Winner>,
  local: List<Mark>,
  released: List<HomePath>,
}

pub data Tie { path: HomePath, first: Variant, second: Variant }

// Permission to put a path in a layer, and to link to it there. Only `Rules.clear` gives one.
pub type Cleared {
  pub readonly path: HomePath,
  pub readonly layer: Layer,
  pub readonly is_folder: Bool,
}

pub Cleared is Equal

pub fn for_machine(listing: Listing, this: Machine) -> Rules {
  // A tie stops the plan, and nothing else does here.
  claim fails
    == any _, variants in listing.variants { machine.choose(variants, this) is :tie(_, _) }
  claim if succeeds {
    every path, variants in listing.variants {
      if machine.choose(variants, this) is :winner(best) {
        result.winners.has(Winner { path, name: best.name })
      }
    }
  }

  claim if succeeds {
    every winner in result.winners {
      listing.variants.get(winner.path) is some(variants)
        and machine.choose(variants, this) is :winner(best)
        and best.name == winner.name
    }
  }

  claim if succeeds { result.local == listing.local }

  var winners = List<Winner>()
  for path, variants in listing.variants {
    match machine.choose(variants, this) {
      :no_match => {}
      :winner(best) => winners.push(Winner { path, name: best.name })
      :tie(first, second) => fail Tie { path, first, second }
    }
  }

  released = listing.released.filter(release => release.conditions.match_machine(this))
  Rules {
    listed: listing.adopted + winners.map(winner => winner.path),
    winners,
    local: listing.local,
    released: released.map(release => release.path),
  }
}

pub fn Rules.is_local(self, path: HomePath) -> Bool { @local.any(mark => mark.covers(path)) }

// Whether `folder` is local, or something local could be below it, now or later.
pub fn Rules.may_hold_local(self, folder: HomePath) -> Bool {
  @local.any(mark => mark.touches(folder))
}

pub fn Rules.is_released(self, path: HomePath) -> Bool {
  @released.any(released => path.is_within(released))
}

pub fn Rules.holds_released(self, folder: HomePath) -> Bool {
  @released.any(released => released.is_below(folder))
}

pub fn Rules.role(self, path: HomePath) -> Role {
  claim (result is :local) == @is_local(path)

  if @is_local(path) { return :local }
  if @is_released(path) { return :released }
  if @layer_for(path) is some(layer) { :adopted(layer) } else { :unlisted }
}

// A variant of a file or a subfolder overrides a variant of the folder that it's in.
fn Rules.layer_for(self, path: HomePath) -> Layer? {
  claim (result is some(:variant(_))) == any winner in @winners { path.is_within(winner.path) }
  claim if result is some(:variant(name)) {
    any winner in @winners {
      winner.name == name and path.is_within(winner.path) and every other in @winners {
        if path.is_within(other.path) { other.path.names.size <= winner.path.names.size }
      }
    }
  }

  above = @winners.filter(winner => path.is_within(winner.path))
  if above.max_by(winner => winner.path.names.size) is some(nearest) {
    return :variant(nearest.name)
  }

  if @listed.any(listed => path.is_within(listed)) { :common } else { none }
}

// Whether the list lets one link to `layer` stand for `folder` and all that it could ever hold.
pub fn Rules.allows_whole(self, folder: HomePath, layer: Layer) -> Bool {
  claim if result { not @may_hold_local(folder) }

  not @may_hold_local(folder)
    and not @is_released(folder)
    and not @holds_released(folder)
    and @listed.all(listed => not listed.is_below(folder) or @layer_for(listed) == layer)
}

pub fn Rules.clear(self, path: HomePath, layer: Layer, is_folder: Bool) -> Cleared? {
  claim if result is some(cleared) { cleared == Cleared { path, layer, is_folder } }

  // Nothing local or released is linked, and nor is a folder that could ever hold such a thing.
  claim if result is not none { not @is_local(path) and not @is_released(path) }
  claim if result is not none and is_folder {
    every inside: HomePath {
      if inside.is_within(path) { not @is_local(inside) and not @is_released(inside) }
    }
  }

  // Nothing else is refused.
  claim if result is none {
    @is_local(path) or @is_released(path) or (is_folder and not @allows_whole(path, layer))
  }

  if @is_local(path) or @is_released(path) { return none }
  if is_folder and not @allows_whole(path, layer) { return none }
  Cleared { path, layer, is_folder }
}

// The names in `folder` that are listed, or that lead to something listed.
pub fn Rules.listed_names(self, folder: HomePath) -> List<Text> {
  below = @listed.filter(listed => listed.is_below(folder))
  below.map(listed => listed.names[folder.names.size])
}

// Whether a local mark spells out a way down through `folder`.
pub fn Rules.marks_below(self, folder: HomePath) -> Bool {
  @local.any(mark => mark.leading.size > folder.names.size and mark.touches(folder))
}
