// The commands. Each makes a whole plan and checks it before it changes anything.
import system
import ./changes { Refusal }
import ./home_path { HomePath }
import ./list_file { Listing }
import ./machine { Machine }
import ./obstacles
import ./plan { Plan }
import ./routes { Route }
import ./rules { Layer, Rules }
import ./site { Site }
import ./survey
import ./wording

// The plan can't be carried out safely, so nothing has changed.
pub data Stopped { reasons: List<Text> }

// A step gave up. Those before it have been carried out.
pub data Unfinished { message: Text }

pub fn apply(folders: Site, this: Machine, is_dry_run: Bool) {
  claim if is_dry_run { changes.carry_out never called }
  claim before changes.carry_out(_, _) { rules.for_machine returned _ and checked_plan returned _ }
  claim never uses files except [files.read, changes.carry_out]

  // Each move and link is one that the list allows on this machine.
  claim before changes.carry_out(_, step) {
    last list_file.parse returned listing and every path: HomePath, layer: Layer {
      if step.reaches(path, layer) { rules.list_allows(listing, this, path, layer) }
    }
  }

  listing = list_file.parse(read_list(folders), folders.store_in_home())
  planned = checked_plan(folders, rules.for_machine(listing, this), within: [HomePath {}])

  go_through(folders, planned, is_dry_run)
}

// Restores these paths, and adds lines to the list so that `apply` leaves them that way.
pub fn release(folders: Site, this: Machine, paths: [HomePath], is_dry_run: Bool) {
  claim if is_dry_run {
    changes.carry_out never called and changes.save_list never called
  }

  claim before changes.save_list(_, _) { checked_plan returned _ }
  claim before changes.carry_out(_, _) { changes.save_list returned _ }
  claim never uses files except [files.read, changes.carry_out, changes.save_list]

  // Nothing local is moved or linked as a folder is split.
  claim before changes.carry_out(_, step) {
    last list_file.parse returned listing and every path: HomePath, layer: Layer {
      if step.reaches(path, layer) {
        not any mark in listing.local { mark.covers(path) }
      }
    }
  }

  text = read_list(folders)
  listing = list_file.parse(text, folders.store_in_home())
  earlier = releasing_only(text, folders, this)
  var added = List<HomePath>()
  for path in paths {
    if not earlier.is_released(path) and not added.any(above => path.is_within(above)) {
      added.push(path)
    }
  }

  new_lines = added.map(path => list_file.release_line(path, this.host)).join("")
  in_force = releasing_only(list_file.with_lines(text, new_lines), folders, this)
  planned = checked_plan(folders, in_force, within: paths)
  unknown = paths.filter(path => not is_releasable(path, listing, planned, folders))
  if not unknown.is_empty() {
    fail Stopped { reasons: unknown.map(path => "{path.shown()} isn't an adopted setting") }
  }

  // The list is saved first, so that `apply` would finish an interrupted release and not undo it.
  if not is_dry_run { changes.save_list(folders, new_lines) }
  go_through(folders, planned, is_dry_run)
}

// The list's rules without its adoptions. So a release adopts nothing, and a tie can't block it.
fn releasing_only(text: Str, folders: Site, this: Machine) -> Rules {
  listing = list_file.parse(text, folders.store_in_home())
  rules.for_machine(Listing { local: listing.local, released: listing.released }, this)
}

// A path may still be linked after its line was deleted, or be listed though its link was replaced.
fn is_releasable(path: HomePath, listing: Listing, planned: Plan, folders: Site) -> Bool {
  is_linked = planned.steps.any(step => {
    step is :replace(parts) and parts.any(part => part.path().is_within(path))
  })

  listed = listing.adopted + listing.variants.keys() + listing.released.map(line => line.path)
  is_linked
    or (listed.any(above => path.is_within(above))
      and folders.item(folders.locate(path)) is not none)
}

fn read_list(folders: Site) -> Text { folders.store.read_text(list_file.file_name) }

fn checked_plan(folders: Site, in_force: Rules, within: [HomePath]) -> Plan {
  claim if succeeds {
    every step in result.steps { step.is_permitted(in_force) }
  }

  // Any obstacle stops the plan.
  claim if succeeds { last obstacles.find returned reasons and reasons.is_empty() }

  surveyed = survey.take_survey(folders, in_force, within)
  planned = plan.make(surveyed, in_force)

  // Following her links takes a walk of the whole managed folder, so it's done only if one could
  // break.
  could_break = planned.steps.any(step => step is :replace(_) | :evict(_, _))
  links = if could_break {
    routes.of_links(folders, surveyed.links)
  } else {
    Map<HomePath, Route>()
  }

  found = obstacles.find(surveyed, links, planned, in_force, folders.store_path)
  if not found.is_empty() {
    fail Stopped { reasons: found.map(obstacle => wording.obstacle_line(obstacle, folders)) }
  }

  planned
}

// Prints each step, after it has been carried out unless this is a dry run.
fn go_through(folders: Site, planned: Plan, is_dry_run: Bool) {
  for step in planned.steps {
    if not is_dry_run {
      changes.carry_out(folders, step) catch Refusal(refusal) {
        fail Unfinished { message: wording.refusal_line(refusal, folders) }
      }
    }

    print_lines(wording.step_lines(step))
  }

  print_lines(planned.remarks.map(((path, remark)) => wording.remark_line(path, remark)))
  if planned.steps.is_empty() { Console.print("Nothing to do.") }
}

// File names can have line breaks and control characters in them, so those are escaped.
fn print_lines(lines: [Text]) {
  for line in lines { Console.line(system.unquoted_line(line)) }
}
