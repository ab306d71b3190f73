// What the list means for each path on one machine.
import ./home_path { HomePath }
import ./list_file { Listing }
import ./machine { Machine, Variant }
import ./marks { Mark }

// A part of the managed folder. Each is laid out like the home folder.
pub type Layer = common | variant(Text)

pub type Role = local | released | adopted(Layer) | unlisted

pub data Winner { path: HomePath, name: Text }

// `listed` has each path that's adopted on this machine, whether by itself or as a variant.
pub type Rules {
  pub readonly listed: List<HomePath>,
  pub readonly winners: List<Winner>,
  pub readonly local: List<Mark>,
  pub readonly released: List<HomePath>,
}
  claim every winner in @winners { @listed.has(winner.path) }

  // A path has at most one winner.
  claim every a in @winners {
    every b in @winners {
      if a.path == b.path { a.name == b.name }
    }
  }

pub data Tie { path: HomePath, first: Variant, second: Variant }

// Permission to put a path in a layer, and to link to it there. Only `Rules.clear` gives one.
pub type Cleared {
  pub readonly path: HomePath,
  pub readonly layer: Layer,
  pub readonly is_folder: Bool,
}

pub Cleared is Equal

// Whether a link that has this permission would have `path` read from `layer`.
pub spec fn Cleared.reaches(self, path: HomePath, layer: Layer) -> Bool {
  layer == @layer and (path == @path or (@is_folder and path.is_within(@path)))
}

// Whether a `variant` line for `varied` matches this machine, and `path` is at or below that.
pub spec fn varies_here(listing: Listing, this: Machine, varied: HomePath, path: HomePath) -> Bool {
  path.is_within(varied)
    and listing.variants.get(varied) is some(variants)
    and machine.choose(variants, this) is not :no_match
}

// Whether the list's own lines let this machine read `path` from `layer`.
pub spec fn list_allows(listing: Listing, this: Machine, path: HomePath, layer: Layer) -> Bool {
  is_kept_home = any mark in listing.local { mark.covers(path) }
    or any release in listing.released {
      path.is_within(release.path) and release.conditions.match_machine(this)
    }

  has_variant = any varied, _ in listing.variants { varies_here(listing, this, varied, path) }
  is_nearest_winner = any varied, variants in listing.variants {
    path.is_within(varied)
      and machine.choose(variants, this) is :winner(best)
      and layer == :variant(best.name)
      and every other, _ in listing.variants {
        if varies_here(listing, this, other, path) { other.names.size <= varied.names.size }
      }
  }

  is_adopted = any adopted in listing.adopted { path.is_within(adopted) }

  // A path whose line was deleted stays in whichever layer it's linked to.
  not is_kept_home
    and if has_variant { is_nearest_winner } else { not is_adopted or layer is :common }
}

pub fn for_machine(listing: Listing, this: Machine) -> Rules {
  // A tie stops the plan, and nothing else does here.
  claim fails
    == any _, variants in listing.variants { machine.choose(variants, this) is :tie(_, _) }
  claim if succeeds {
    every path, variants in listing.variants {
      if machine.choose(variants, this) is :winner(best) {
        result.winners.has(Winner { path, name: best.name })
      }
    }
  }

  claim if succeeds {
    every winner in result.winners {
      listing.variants.get(winner.path) is some(variants)
        and machine.choose(variants, this) is :winner(best)
        and best.name == winner.name
    }
  }

  claim if succeeds { result.local == listing.local }

  // A path is listed if a line adopts it, or one of its variants wins here.
  claim if succeeds {
    every path: HomePath {
      result.listed.has(path)
        == (listing.adopted.has(path) or any winner in result.winners { winner.path == path })
    }
  }

  // A release line counts on the machines that it matches, and on no others.
  claim if succeeds {
    every path: HomePath {
      result.released.has(path) == any release in listing.released {
        release.path == path and release.conditions.match_machine(this)
      }
    }
  }

  claim if succeeds {
    every path: HomePath, layer: Layer {
      if result.allows(path, layer) { list_allows(listing, this, path, layer) }
    }
  }

  var winners = List<Winner>()
  for path, variants in listing.variants {
    match machine.choose(variants, this) {
      :no_match => {}
      :winner(best) => winners.push(Winner { path, name: best.name })
      :tie(first, second) => fail Tie { path, first, second }
    }
  }

  released = listing.released.filter(release => release.conditions.match_machine(this))
  rules = Rules {
    listed: listing.adopted + winners.map(winner => winner.path),
    winners,
    local: listing.local,
    released: released.map(release => release.path),
  }

  prove every path: HomePath, layer: Layer {
    if rules.allows(path, layer) { list_allows(listing, this, path, layer) }
  } by {
    rules_keep_to_the_list(rules, listing, this, path, layer)
  }

  rules
}

proof fn rules_keep_to_the_list(
  rules: Rules,
  listing: Listing,
  this: Machine,
  path: HomePath,
  layer: Layer,
) {
  require rules.allows(path, layer), rules.local == listing.local
  require every adopted in listing.adopted { rules.listed.has(adopted) }
  require every release in listing.released {
    if release.conditions.match_machine(this) { rules.released.has(release.path) }
  }

  require every varied, _ in listing.variants {
    if varies_here(listing, this, varied, path) {
      any winner in rules.winners { winner.path == varied }
    }
  }

  require every winner in rules.winners {
    listing.variants.get(winner.path) is some(variants)
      and machine.choose(variants, this) is :winner(best)
      and best.name == winner.name
  }

  claim list_allows(listing, this, path, layer)
}

pub fn Rules.is_local(self, path: HomePath) -> Bool { @local.any(mark => mark.covers(path)) }

// Whether `folder` is local, or something local could be below it, now or later.
pub fn Rules.may_hold_local(self, folder: HomePath) -> Bool {
  @local.any(mark => mark.touches(folder))
}

pub fn Rules.is_released(self, path: HomePath) -> Bool {
  @released.any(released => path.is_within(released))
}

pub fn Rules.holds_released(self, folder: HomePath) -> Bool {
  @released.any(released => released.is_below(folder))
}

pub spec fn Rules.is_listed(self, path: HomePath) -> Bool {
  any listed in @listed { path.is_within(listed) }
}

// Whether `winner` is for `path` or a folder above it, and no other winner is nearer.
pub spec fn Rules.is_nearest(self, winner: Winner, path: HomePath) -> Bool {
  path.is_within(winner.path) and every other in @winners {
    if path.is_within(other.path) { other.path.names.size <= winner.path.names.size }
  }
}

// Whether `layer` is the nearest winner's, or is the common one if no variant wins for `path`.
pub spec fn Rules.belongs_in(self, path: HomePath, layer: Layer) -> Bool {
  match layer {
    :common => every winner in @winners { not path.is_within(winner.path) }
    :variant(name) => any winner in @winners { winner.name == name and @is_nearest(winner, path) }
  }
}

pub spec fn Rules.allows(self, path: HomePath, layer: Layer) -> Bool {
  not any mark in @local { mark.covers(path) }
    and not @is_released(path)
    and (not @is_listed(path) or @belongs_in(path, layer))
}

// Whether all that a link at `cleared` could ever reach is allowed in its layer.
pub spec fn Rules.permits(self, cleared: Cleared) -> Bool {
  every path: HomePath {
    if cleared.reaches(path, cleared.layer) { @allows(path, cleared.layer) }
  }
}

pub fn Rules.role(self, path: HomePath) -> Role {
  claim (result is :local) == @is_local(path)
  claim (result is :released) == (@is_released(path) and not @is_local(path))
  claim (result is :adopted(_))
    == (@is_listed(path) and not @is_local(path) and not @is_released(path))
  claim if result is :adopted(layer) { @belongs_in(path, layer) }

  if @is_local(path) { return :local }
  if @is_released(path) { return :released }
  if @layer_for(path) is some(layer) { :adopted(layer) } else { :unlisted }
}

// A variant of a file or a subfolder overrides a variant of the folder that it's in.
fn Rules.layer_for(self, path: HomePath) -> Layer? {
  claim (result is some(:variant(_))) == any winner in @winners { path.is_within(winner.path) }
  claim if result is some(:variant(name)) {
    any winner in @winners {
      winner.name == name and path.is_within(winner.path) and every other in @winners {
        if path.is_within(other.path) { other.path.names.size <= winner.path.names.size }
      }
    }
  }

  claim (result is not none) == @is_listed(path)
  claim if result is some(layer) { @belongs_in(path, layer) }

  above = @winners.filter(winner => path.is_within(winner.path))
  if above.max_by(winner => winner.path.names.size) is some(nearest) {
    return :variant(nearest.name)
  }

  if @listed.any(listed => path.is_within(listed)) { :common } else { none }
}

// Whether the list lets one link to `layer` stand for `folder` and all that it could ever hold.
pub fn Rules.allows_whole(self, folder: HomePath, layer: Layer) -> Bool {
  claim if result { not @may_hold_local(folder) }
  claim if result {
    every listed in @listed {
      if listed.is_below(folder) { @belongs_in(listed, layer) }
    }
  }

  // A folder is split only for something that's local, released or in another layer.
  claim if not result {
    @may_hold_local(folder)
      or any released in @released { folder.is_within(released) or released.is_within(folder) }
      or any listed in @listed { listed.is_below(folder) and not @belongs_in(listed, layer) }
  }

  not @may_hold_local(folder)
    and not @is_released(folder)
    and not @holds_released(folder)
    and @listed.all(listed => not listed.is_below(folder) or @layer_for(listed) == layer)
}

pub fn Rules.clear(self, path: HomePath, layer: Layer, is_folder: Bool) -> Cleared? {
  claim if result is some(cleared) { cleared == Cleared { path, layer, is_folder } }

  // Nothing local or released is linked, and nor is a folder that could ever hold such a thing.
  claim if result is not none { not @is_local(path) and not @is_released(path) }
  claim if result is not none and is_folder {
    every inside: HomePath {
      if inside.is_within(path) { not @is_local(inside) and not @is_released(inside) }
    }
  }

  // All that's adopted and would be read through the link is in the layer that it belongs in.
  claim if result is not none and @is_listed(path) { @belongs_in(path, layer) }
  claim if result is not none and is_folder {
    every inside: HomePath {
      if inside.is_within(path) and @is_listed(inside) { @belongs_in(inside, layer) }
    }
  }

  claim if result is some(cleared) { @permits(cleared) }

  // Nothing else is refused.
  claim if result is none {
    @is_local(path)
      or @is_released(path)
      or (@is_listed(path) and not @belongs_in(path, layer))
      or (is_folder and not @allows_whole(path, layer))
  }

  if @is_local(path) or @is_released(path) { return none }
  if @layer_for(path) is some(own) and own != layer { return none }
  if is_folder and not @allows_whole(path, layer) { return none }
  prove every inside: HomePath {
    if is_folder and inside.is_within(path) and @is_listed(inside) { @belongs_in(inside, layer) }
  } by {
    listed_paths_decide(self, path, layer, inside)
  }

  Cleared { path, layer, is_folder }
}

// A path belongs where the nearest listed path above it does, so only those need to be looked at.
proof fn listed_paths_decide(rules: Rules, folder: HomePath, layer: Layer, inside: HomePath) {
  require inside.is_within(folder), rules.is_listed(inside)
  require if rules.is_listed(folder) { rules.belongs_in(folder, layer) }
  require every listed in rules.listed {
    if listed.is_below(folder) { rules.belongs_in(listed, layer) }
  }

  claim rules.belongs_in(inside, layer)

  above = rules.listed.filter(listed => inside.is_within(listed))
  if above.max_by(listed => listed.names.size) is some(nearest) {
    same_winners(
      rules,
      if nearest.names.size > folder.names.size { nearest } else { folder },
      layer,
      inside,
    )
  }
}

proof fn same_winners(rules: Rules, folder: HomePath, layer: Layer, inside: HomePath) {
  require inside.is_within(folder), rules.belongs_in(folder, layer)
  require every winner in rules.winners {
    if inside.is_within(winner.path) { winner.path.names.size <= folder.names.size }
  }

  claim rules.belongs_in(inside, layer)
}

// The names in `folder` that are listed, or that lead to something listed.
pub fn Rules.listed_names(self, folder: HomePath) -> List<Text> {
  below = @listed.filter(listed => listed.is_below(folder))
  below.map(listed => listed.names[folder.names.size])
}

// The names in `folder` that any line spells out.
pub fn Rules.spelled_names(self, folder: HomePath) -> List<Text> {
  released = @released.filter(path => path.is_below(folder))
  @listed_names(folder)
    + released.map(path => path.names[folder.names.size])
    + @local.filter_map(mark => mark.name_in(folder))
}

// Whether a local mark spells out a way down through `folder`.
pub fn Rules.marks_below(self, folder: HomePath) -> Bool {
  @local.any(mark => mark.leading.size > folder.names.size and mark.touches(folder))
}
