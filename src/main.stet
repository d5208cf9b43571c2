// The command line. README.md describes the commands and the exit codes.
import cli
import file_changes
import file_details
import io
import system
import ./acceptances
import ./adoptions
import ./changes
import ./disk
import ./inheritance
import ./journal
import ./leftovers
import ./marks
import ./moves
import ./overlaps
import ./ownership { Request }
import ./plans
import ./staging
import ./views

// The installer's own files are those in .lodge, and the mark that's beside it for a moment.
spec fn is_private(path: Str) -> Bool {
  path.starts_with(".lodge/") or path == ".lodge.made-by-lodge"
}

// Only those are deleted. All else is moved into .lodge first, and checked.
claim before io.Folder.remove(_, path, _) { is_private(path) }

// .lodge and .lodge/work are only removed if they're empty, and marked as the installer's.
claim before io.Folder.remove_folder_if_empty(_, path, _) {
  (path == ".lodge" and marks.has(mark: ".lodge.made-by-lodge") returned true)
    or (path == ".lodge/work" and marks.has(mark: ".lodge/work.made-by-lodge") returned true)
}

// No move overwrites a path outside .lodge, or unlinks one, as `rename_new` does on NFS.
claim before io.Folder.rename(_, _, to, _, _) { to.starts_with(".lodge/") }
claim before io.Folder.rename_new(_, from, _, _, _) { from.starts_with(".lodge/") }
claim before io.Folder.swap(_, from, _, _) { from.starts_with(".lodge/") }

// A path only loses what it holds in a trade, and those two functions check it first.
claim never uses io.Folder.swap except [moves.trade]
claim never uses moves.move_aside except [moves.trade]
claim never uses io.Folder.rename except [moves.move_aside, journal.commit]
claim never uses moves.trade except [moves.take_step, moves.undo_step]

// No command takes a step or commits a change, except under the claims of `carry_out`.
claim never uses moves.take_step except [journal.carry_out]
claim never uses journal.commit except [journal.carry_out]

// No change is planned, even in a dry run, until it has been checked against other shared folders.
claim before plans.plan(_, planned, _) { overlaps.check(request: planned) returned _ }
claim before adoptions.plan(_, planned, _) { overlaps.check(request: planned) returned _ }

// Nor is any file called a leftover until then.
claim before leftovers.find(_, _) { overlaps.check_for_leftovers returned _ }

// Only the installer's own files and folders are ever written.
claim before io.Folder.save(_, path, _, _, _) { path.starts_with(".lodge/") }
claim before io.Folder.stage(_, _, _, at, _, _, _) { at.starts_with(".lodge/") }
claim before io.Folder.create_new(_, path, _, _, _) { is_private(path) }

claim before io.Folder.make_folders(_, path, _, _) {
  path == ".lodge" or path.starts_with(".lodge/")
}

claim before staging.make_link(_, path, _) { path.starts_with(".lodge/") }
claim before inheritance.renew(_, path) { path == ".lodge/work" }

// There's no other way to change a file.
claim never uses file_details.set_metadata except [staging.copy_file, inheritance.renew]
claim never uses inheritance.set_acl except [inheritance.renew]

claim never uses files except [
  files.read,
  io.Folder.open_to_edit,
  io.Folder.lock,
  io.Folder.remove,
  io.Folder.remove_folder_if_empty,
  io.Folder.rename,
  io.Folder.rename_new,
  io.Folder.swap,
  io.Folder.save,
  io.Folder.stage,
  io.Folder.make_folders,
  io.Folder.sync,
  io.Folder.sync_all,
  io.Folder.sync_tree,
  file_changes.sync_reachable,
  io.Folder.create_new,
  io.File.add,
  io.File.close,
  file_details.set_metadata,
  staging.make_link,
  inheritance.set_acl,
]

const refused: u8 = 1
const failed: u8 = 3
const report_lost: u8 = 4

// Installs staged software into a shared folder, and keeps receipts to upgrade and remove it by.
type Command =
  | install(folder: cli.File, Install)              // install or upgrade bundles, all or none
  | adopt(folder: cli.File, Adopt)                  // take on bundles that were copied by hand
  | accept(folder: cli.File, paths: Paths, Accept)  // put new versions in place of your files
  | remove(folder: cli.File, names: Names, Remove)  // remove bundles, and explain what stays
  | list(folder: cli.File)                          // list the installed bundles
  | show(folder: cli.File, name: Name)              // compare a bundle's receipt with what's there
  | leftovers(folder: cli.File)                     // list what belongs to no bundle
  | recover(folder: cli.File)                       // undo a change that was interrupted

data Install {
  bundles: List<(Name, cli.File)>,  // a bundle's name, and the folder that it's staged in
  take_from: List<Name>,            // let them take over files that belong to this bundle
  dry_run: Bool,                    // say what would happen, and change nothing
} where bundles.size > 0, "--bundle NAME STAGED is needed"

data Adopt {
  bundles: List<(Name, cli.File)>,  // a bundle's name, and the staged version that was copied
  dry_run: Bool,                    // say what would happen, and change nothing
} where bundles.size > 0, "--bundle NAME STAGED is needed"

data Accept {
  dry_run: Bool,  // say what would happen, and change nothing
}

data Remove {
  dry_run: Bool,  // say what would happen, and change nothing
}

type Name = Text where is_name(it), "has to be a letter or a digit, and then those or . _ + -"
type Names = List<Name> where it.size > 0
type Paths = List<Text> where it.size > 0

type BadSource = named_twice(name: Text) | holds_target(staged: Text)

Command is cli.Cli

Install is cli.Cli {
  bundles as "-b --bundle NAME STAGED", take_from as "--take-from NAME"
}

Adopt is cli.Cli { bundles as "-b --bundle NAME STAGED" }

BadSource is Shown {
  fn text(self) -> Text {
    match self {
      :named_twice(name) => "the bundle {name} is named twice"
      :holds_target(staged) => "{staged} can't be installed into a folder that it holds"
    }
  }
}

fn is_name(text: Str) -> Bool {
  first = text.get(0) else return false
  is_alphanumeric(first) and text.bytes.all(byte => is_alphanumeric(byte) or "._+-".has(byte))
}

fn is_alphanumeric(byte: u8) -> Bool { byte.is_letter() or byte.is_digit() }

fn open_sources(folder: Path, bundles: [(Name, cli.File)]) -> Map<Text, io.Folder> {
  var sources = Map<Text, io.Folder>()
  for (name, staged) in bundles {
    if sources.has(name) { fail BadSource.named_twice(name) }
    if io.is_within(folder, staged.path()) { fail BadSource.holds_target(staged.text()) }
    sources[name] = io.Folder.open_to_read(staged.path())
  }

  sources
}

spec fn only_reads(command: Command) -> Bool {
  match command {
    :install(_, options) => options.dry_run
    :adopt(_, options) => options.dry_run
    :accept(_, _, options) => options.dry_run
    :remove(_, _, options) => options.dry_run
    :list(_) | :show(_, _) | :leftovers(_) => true
    :recover(_) => false
  }
}

// Returns what to print.
fn run(command: Command) -> Text {
  claim if only_reads(command) { io.Folder.open_to_edit never called }

  match command {
    :install(folder, options) => {
      sources = open_sources(folder.path(), options.bundles)
      var request = Request { donors: Set.of(options.take_from) }
      for name, staged in sources { request.incoming[name] = disk.read_bundle(staged) }
      change_or_preview(folder.path(), request, sources, options.dry_run)
    }
    :adopt(folder, options) => {
      var request = Request {}
      for name, staged in open_sources(folder.path(), options.bundles) {
        request.incoming[name] = disk.read_bundle(staged)
      }

      if options.dry_run {
        views.preview_adoption(folder.path(), request)
      } else {
        changes.adopt(folder.path(), request)
      }
    }
    :accept(folder, paths, options) => if options.dry_run {
      views.preview_acceptance(folder.path(), paths)
    } else {
      changes.accept(folder.path(), paths)
    }
    :remove(folder, names, options) =>
      change_or_preview(folder.path(), Request { leaving: Set.of(names) }, Map(), options.dry_run)
    :list(folder) => views.list(folder.path())
    :show(folder, name) => views.show(folder.path(), name)
    :leftovers(folder) => views.list_leftovers(folder.path())
    :recover(folder) => {
      changes.recover(folder.path())
      ""
    }
  }
}

fn change_or_preview(
  folder: Path,
  request: Request,
  sources: Map<Text, io.Folder>,
  is_dry_run: Bool,
) -> Text {
  claim if is_dry_run { io.Folder.open_to_edit never called }

  if is_dry_run { views.preview(folder, request) } else { changes.change(folder, request, sources) }
}

fn main() -> u8 {
  command = cli.read<Command>("lodge") catch e { return cli.report(e) }
  output = run(command) catch e {
    (exit_code, message) = match e {
      BadSource(source) => (refused, "{source}")
      disk.Unfit(unfit) => (refused, "{unfit}")
      overlaps.Overlap(overlap) => (refused, "{overlap}")
      ownership.Conflict(conflict) => (refused, "{conflict}")
      plans.Blocked(blocked) => (refused, "{blocked}")
      adoptions.Refusal(refusal) => (refused, "{refusal}")
      acceptances.Refusal(refusal) => (refused, "{refusal}")
      disk.Disturbed(disturbed) => (refused, "{disturbed}")
      moves.Unchecked(unchecked) => (refused, "{unchecked}")
      views.Unsettled(unsettled) => (refused, "{unsettled}")
      journal.InTheWay(in_the_way) => (refused, "{in_the_way}")
      inheritance.Stale(stale) => (refused, "{stale}")
      staging.BadCopy(bad_copy) => (failed, "{bad_copy}")
      journal.Damaged(damaged) => (failed, "{damaged}")
      io.Error(error) => (failed, error.unquoted())
    }

    return io.report(exit_code, "lodge: {system.unquoted_line(message)}")
  }

  io.write_stdout(output) catch e {
    return io.report(report_lost, "lodge: the command succeeded, but its report was lost: {e}")
  }

  0
}
