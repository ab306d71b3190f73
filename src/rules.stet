// What the list means for each path on one machine.
import ./home_path { HomePath }
import ./list_file { Listing }
import ./machine { Machine, Variant }
import ./marks { Mark }

// A part of the managed folder. Each is laid out like the home folder.
pub type Layer = common | variant(Text)

pub type Role = local | adopted(Layer) | unlisted

pub data Winner { path: HomePath, name: Text }

// `listed` has each path that's adopted on this machine, whether by itself or as a variant.
pub data Rules { listed: List<HomePath>, winners: List<Winner>, local: List<Mark> }

pub data Tie { path: HomePath, first: Variant, second: Variant }

// Permission to put a path in a layer, and to link to it there. Only `Rules.clear` gives one.
pub type Cleared {
  pub readonly path: HomePath,
  pub readonly layer: Layer,
  pub readonly is_folder: Bool,
}

pub Cleared is Equal

pub fn for_machine(listing: Listing, this: Machine) -> Rules {
  // A tie stops the plan, and nothing else does here.
  claim fails
    == any _, variants in listing.variants { machine.choose(variants, this) is :tie(_, _) }
  claim if succeeds {
    every path, variants in listing.variants {
      if machine.choose(variants, this) is :winner(best) {
        result.winners.has(Winner { path, name: best.name })
      }
    }
  }

  claim if succeeds {
    every winner in result.winners {
      listing.variants.get(winner.path) is some(variants)
        and machine.choose(variants, this) is :winner(best)
        and best.name == winner.name
    }
  }

  claim if succeeds { result.local == listing.local }

  var winners = List<Winner>()
  for path, variants in listing.variants {
    match machine.choose(variants, this) {
      :no_match => {}
      :winner(best) => winners.push(Winner { path, name: best.name })
      :tie(first, second) => fail Tie { path, first, second }
    }
  }

  Rules {
    listed: listing.adopted + winners.map(winner => winner.path),
    winners,
    local: listing.local,
  }
}

pub fn Rules.is_local(self, path: HomePath) -> Bool { @local.any(mark => mark.covers(path)) }

// Whether `folder` is local, or something local could be below it, now or later.
pub fn Rules.may_hold_local(self, folder: HomePath) -> Bool {
  @local.any(mark => mark.touches(folder))
}

pub fn Rules.role(self, path: HomePath) -> Role {
  claim (result is :local) == @is_local(path)

  if @is_local(path) { return :local }
  if @layer_for(path) is some(layer) { :adopted(layer) } else { :unlisted }
}

// A variant of a file or a subfolder overrides a variant of the folder that it's in.
fn Rules.layer_for(self, path: HomePath) -> Layer? {
  above = @winners.filter(winner => path.is_within(winner.path))
  if above.max_by(winner => winner.path.names.size) is some(nearest) {
    return :variant(nearest.name)
  }

  if @listed.any(listed => path.is_within(listed)) { :common } else { none }
}

// Whether the list lets one link to `layer` stand for `folder` and all that it could ever hold.
pub fn Rules.allows_whole(self, folder: HomePath, layer: Layer) -> Bool {
  claim if result { not @may_hold_local(folder) }

  not @may_hold_local(folder)
    and @listed.all(listed => not listed.is_below(folder) or @layer_for(listed) == layer)
}

pub fn Rules.clear(self, path: HomePath, layer: Layer, is_folder: Bool) -> Cleared? {
  claim if result is some(cleared) { cleared == Cleared { path, layer, is_folder } }
  claim (result is not none)
    == if is_folder { @allows_whole(path, layer) } else { not @is_local(path) }

  // Nothing local is linked, and no linked folder can hold anything local, now or later.
  claim if result is not none { not @is_local(path) }
  claim if result is not none and is_folder {
    every inside: HomePath {
      if inside.is_within(path) { not @is_local(inside) }
    }
  }

  is_allowed = if is_folder { @allows_whole(path, layer) } else { not @is_local(path) }
  if is_allowed { Cleared { path, layer, is_folder } } else { none }
}

// The names in `folder` that are listed, or that lead to something listed.
pub fn Rules.listed_names(self, folder: HomePath) -> List<Text> {
  below = @listed.filter(listed => listed.is_below(folder))
  below.map(listed => listed.names[folder.names.size])
}

// Whether a local mark spells out a way down through `folder`.
pub fn Rules.marks_below(self, folder: HomePath) -> Bool {
  @local.any(mark => mark.leading.size > folder.names.size and mark.touches(folder))
}
