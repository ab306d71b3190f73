// Decides what to move and link. It only looks at a survey, and so changes nothing.
import ./home_path { HomePath }
import ./rules { Cleared, Layer, Rules }
import ./site { Mode }
import ./survey { Leftover, Node, Survey }

// One thing to make in the home. A `symlink` is a copy of a link that isn't ours.
pub type Part =
  | link(Cleared)
  | folder(HomePath, Mode)
  | file(HomePath, from: Layer)
  | symlink(HomePath, target: Text)

// No step changes what an existing path reads, so the work can stop after any of them. In a list
// of parts, the first is the one that all the others are below.
pub type Step =
  | sweep(Leftover)
  | store(Cleared, from: Layer?)  // Copies what the path reads into its layer.
  | close_above(Cleared)          // Makes the layer's folders above a path as closed as the home's.
  | set_mode(Cleared, Mode)
  | create(Parts)  // Fills a path that has nothing.
  | replace(Parts)
  | unlink(HomePath)  // Removes a link of ours that leads to nothing.
  // Removes the managed copy of something local, once the home has its own.
  | evict(HomePath, Layer)

pub type Parts = List<Part> where it.size > 0

// Why a path isn't simply linked.
pub type Remark =
  | local
  | released
  | still_a_link
  | not_a_file
  | split_for_local
  | split_for_release
  | split_for_variant
  | split_for_others
  | absent
  | left_in(Layer)

pub data Plan { steps: List<Step> = [], remarks: List<(HomePath, Remark)> = [] }

pub fn Part.path(self) -> HomePath {
  match self {
    :link(cleared) => cleared.path
    :folder(path, _) | :file(path, _) | :symlink(path, _) => path
  }
}

// Whether the step puts `path` in `layer`, or makes a link through which it's read from there.
pub spec fn Step.reaches(self, path: HomePath, layer: Layer) -> Bool {
  match self {
    :store(cleared, _) | :close_above(cleared) | :set_mode(cleared, _) =>
      cleared.reaches(path, layer)
    :create(parts) | :replace(parts) => any part in parts {
      part is :link(cleared) and cleared.reaches(path, layer)
    }
    :sweep(_) | :unlink(_) | :evict(_, _) => false
  }
}

pub spec fn Step.is_permitted(self, rules: Rules) -> Bool {
  every path: HomePath, layer: Layer {
    if @reaches(path, layer) { rules.allows(path, layer) }
  }
}

type Planner { rules: read Rules, plan: Plan = Plan {} }
  claim every step in @plan.steps { step.is_permitted(@rules) }

pub fn make(survey: Survey, rules: Rules) -> Plan {
  claim every step in result.steps { step.is_permitted(rules) }

  var planner = Planner { rules }
  for leftover in survey.leftovers { planner.plan.steps.push(:sweep(leftover)) }
  for node in survey.top { planner.visit(node) }
  var plan = take planner.plan
  for stray in survey.strays {
    if stray.is_redundant {
      plan.steps.push(:evict(stray.path, stray.layer))
    } else {
      plan.remarks.push((stray.path, :left_in(stray.layer)))
    }
  }

  plan
}

// Plans for a node whose parent is an ordinary folder, and stays one.
fn Planner.visit(edit self, node: Node) {
  if node.link is not none or node.item is none { return @rebuild(node) }

  if @clear(node) is some(cleared) {
    @prepare_layer(node, cleared)
    @plan.steps.push(:replace([:link(cleared)]))
  } else {
    @explain(node)
    for child in node.children { @visit(child) }
  }
}

// Plans for a link of ours, or a path that has nothing. All that's to be there is made in one step.
fn Planner.rebuild(edit self, node: Node) {
  is_settled = node.link is not none and node.link == node.layer() and @clear(node) is not none
  if is_settled { return }

  if Parts.of(@parts_for(node)) is some(parts) {
    @plan.steps.push(if node.link is not none { :replace(parts) } else { :create(parts) })
  } else if node.link is not none {
    @plan.steps.push(:unlink(node.path))
  }
}

fn Planner.parts_for(edit self, node: Node) -> List<Part> {
  claim every part in result {
    if part is :link(cleared) { @rules.permits(cleared) }
  }

  if @clear(node) is some(cleared) {
    @prepare_layer(node, cleared)
    return [:link(cleared)]
  }

  @explain(node)
  var below = List<Part>()
  for child in node.children { below.append(@parts_for(child)) }

  item = node.content() else {
    return if below.is_empty() { [] } else { [Part.folder(node.path, node.folder_mode)] + below }
  }

  match item.kind {
    :folder => [Part.folder(node.path, item.mode)] + below
    :file => [:file(node.path, node.link else panic("a file that isn't linked is behind a link"))]
    :link(target) => [:symlink(node.path, target)]
    :special => []
  }
}

// Returns a permission if one link can stand for this node.
fn Planner.clear(self, node: Node) -> Cleared? {
  layer = try node.layer()
  kind = try node.content()?.kind
  if kind is not :file | :folder or not is_movable(node) { return none }
  @rules.clear(node.path, layer, is_folder: kind is :folder)
}

// A symbolic link could lead elsewhere from another folder, and sockets and disks can't be copied.
fn is_movable(node: Node) -> Bool {
  node.item?.kind is none | some(:file | :folder)
    and not node.is_mount
    and node.children.all(child => is_movable(child))
}

// Plans what has to come before a node is linked.
fn Planner.prepare_layer(edit self, node: Node, cleared: Cleared) {
  proved require @rules.permits(cleared)

  // Storing a copy closes the folders above it, but one that's there already may be in open ones.
  if node.item is not none and node.stored is not none and node.link != cleared.layer {
    @plan.steps.push(:close_above(cleared))
  }

  @gather(node, cleared.layer)
}

// Plans to give `layer` all that can be read at or below a node that has been cleared.
fn Planner.gather(edit self, node: Node, layer: Layer) {
  if node.item is none or node.link == layer { return }

  cleared = @rules.clear(node.path, layer, node.is_folder())
    else panic("all that's below a cleared folder is clear")
  if node.stored is none { return @plan.steps.push(:store(cleared, node.link)) }
  if node.new_mode is some(mode) { @plan.steps.push(:set_mode(cleared, mode)) }
  for child in node.children { @gather(child, layer) }
}

fn Planner.explain(edit self, node: Node) {
  if @remark_on(node) is some(remark) { @plan.remarks.push((node.path, remark)) }
}

fn Planner.remark_on(self, node: Node) -> Remark? {
  if node.role is :local {
    is_among_settings = @rules.role(node.path.split_last().0) is :adopted(_)
    return if is_among_settings and node.item is not none { :local } else { none }
  }

  if node.role is :released and node.item?.kind is some(:link(_)) { return :still_a_link }
  if node.role is :released and @rules.released.has(node.path) { return :released }

  layer = try node.layer()
  item = node.content() else return if @rules.listed.has(node.path) { :absent } else { none }
  if item.kind is not :folder { return :not_a_file }
  if @rules.may_hold_local(node.path) { return :split_for_local }
  if @rules.holds_released(node.path) { return :split_for_release }
  if @rules.allows_whole(node.path, layer) { :split_for_others } else { :split_for_variant }
}
