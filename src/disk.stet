// Reads what's in a folder. Nothing here changes it, or follows a symbolic link.
import codec
import file_details
import io
import sha256 { Sha256 }
import system
import ./contents { Content, Mode, Thing }
import ./leftovers { Inventory }
import ./marks
import ./names
import ./overlaps
import ./ownership { Bundle, Request }
import ./plans { Survey }
import ./receipts { Ledger, Receipt }

// Staged software has something at `path` that can't be installed.
pub type Unfit = special_file(path: Text) | reserved_name(path: Text) | shared_folder(path: Text)

pub Unfit is Shown {
  fn text(self) -> Text {
    match self {
      :special_file(path) => "{path} isn't a file, a folder or a link, so it can't be installed"
      :reserved_name(path) => "{path} can't be installed, since lodge uses that name itself"
      :shared_folder(path) => "a bundle can't ship the shared folder {path}"
    }
  }
}

// Someone has changed `path` since lodge looked at it, or has it open for writing.
pub data Disturbed { path: Text }

pub Disturbed is Shown {
  fn text(self) -> Text {
    "{@path} has just changed, or is open for writing. Try again"
  }
}

// What's behind a link isn't in the folder, so it's none.
pub fn stat(folder: io.Folder, path: Str) -> io.Stat? {
  folder.stat(path) catch io.Error { reason: :link, .. } { none }
}

// A file that changes as it's read is `other`, so it's never taken for what a plan expects.
pub fn look(folder: io.Folder, path: Str) -> Thing {
  found = stat(folder, path) else return :nothing
  examine(folder, path, found.kind) catch io.Error { reason: :changed | :missing, .. } { :other }
}

// Whether `path` is a file that this user may not read, and that has `thing`'s mode.
pub fn may_hide(folder: io.Folder, path: Str, thing: Thing) -> Bool {
  :file(:regular(_, mode)) = thing else return false
  if stat(folder, path)?.kind != :file { return false }
  if file_details.metadata_in(folder, path)?.mode != mode { return false }
  _ = folder.open(path) catch io.Error { reason: :denied, .. } { return true }
  false
}

// A file that this user may not read can't be shown to be unedited, so it counts as someone's.
fn examine(folder: io.Folder, path: Str, kind: system.FileKind) -> Thing {
  match kind {
    :folder => :folder
    :link => :file(read_link(folder, path))
    :file => Thing.file(read_regular(folder, path)) catch io.Error { reason: :denied, .. } {
      :unreadable
    }
    else => :other
  }
}

fn read_mode(folder: io.Folder, path: Str) -> Mode {
  found = file_details.metadata_in(folder, path) else fail folder.error(path, :missing)
  found.mode
}

fn read_link(folder: io.Folder, path: Str) -> Content {
  :link(system.decode_file_name(file_details.link_target_in(folder, path)))
}

fn read_regular(folder: io.Folder, path: Str, mode_mask: Mode = 0o7777) -> Content {
  file = folder.open(path)
  file.fail_if_changed(() => content_of(file, mode_mask)) else fail file.error(:busy)
}

// Returns none if the file got shorter as it was read, or the disk didn't answer.
fn content_of(file: io.File, mode_mask: Mode = 0o7777) -> Content? {
  var hash = Sha256.new()
  file.read_with(chunk => hash.add(chunk)) catch io.Error { reason: :busy, .. } { return none }
  :regular(codec.hex(hash.digest()), file_details.metadata_of(file).mode & mode_mask)
}

pub fn read_bundle(staged: io.Folder) -> Bundle {
  for name in [names.state, names.state_mark] {
    if staged.exists(name) { fail Unfit.reserved_name(staged.name_of(name)) }
  }

  var bundle = Bundle {}
  for entry in staged.walk(_ => true) {
    if entry.name.strip_suffix("/{names.state}") is some(folder)
        and overlaps.is_shared_below(staged, folder) {
      fail Unfit.shared_folder(staged.name_of(folder))
    }

    match entry.stat.kind {
      :folder => bundle.folders[entry.name] = read_mode(staged, entry.name)
      :link => bundle.files[entry.name] = read_link(staged, entry.name)

      // A set-user-ID bit would lend out the rights of whoever ran the installer.
      :file => bundle.files[entry.name] = read_regular(staged, entry.name, mode_mask: 0o777)
      else => fail Unfit.special_file(staged.name_of(entry.name))
    }
  }

  bundle
}

// Lists every folder of the bundles in `request`, old or new, but reads only those bundles' files.
pub fn survey(shared: io.Folder, ledger: Ledger, request: Request) -> Survey {
  var folders = Set.of<Text>([""]), files = Set<Text>()
  for name, shipped in ledger.bundles {
    if request.replaces(name) { folders.extend(shipped) }
  }

  for path, receipt in ledger.files {
    if not request.releases(path, receipt) { continue }
    files.add(path)
    if receipt.is_dropped { add_folders_above(path, edit folders) }
  }

  for _, bundle in request.incoming {
    folders.extend(bundle.folders.keys())
    files.extend(bundle.files.keys())
  }

  survey_folders(shared, folders, files)
}

// Reads those of `paths` that have a copy on record, and their copies. It only lists the folders
// that lead to them, so a path that no bundle ships never reaches the disk.
pub fn survey_copies(shared: io.Folder, ledger: Ledger, paths: Set<Text>) -> Survey {
  var folders = Set.of<Text>([""]), files = Set<Text>()
  for waiting, receipt in ledger.files {
    if receipt.standing is :beside(path) and paths.has(path) {
      files.extend([path, waiting])
      add_folders_above(path, edit folders)
    }
  }

  survey_folders(shared, folders, files)
}

fn add_folders_above(path: Str, edit folders: Set<Text>) {
  var folder = names.parent(path)
  while folders.add(folder) { folder = names.parent(folder) }
}

fn survey_folders(shared: io.Folder, folders: Set<Text>, files: Set<Text>) -> Survey {
  var found = Survey {}
  for folder in folders.keys().sorted() {
    if folder != "" and found.at(folder) is not :folder { continue }
    for entry in shared.list(folder) {
      path = names.join(folder, entry.name)
      is_relevant = entry.stat.kind is :folder or files.has(path)
      found.things[path] = if is_relevant {
        survey_path(shared, path, entry.stat.kind)
      } else {
        :other
      }
    }
  }

  found
}

// Lists every folder that it may, but reads a file only if it may be an accepted new version.
pub fn inventory(shared: io.Folder, ledger: Ledger) -> Inventory {
  var found = Inventory {}, pending: List<Text> = [""]
  while pending.pop() is some(folder) {
    entries = shared.list(folder) catch e {
      match e.reason {
        :denied if folder != "" => found.closed_folders.push(folder)
        :missing | :not_folder | :link if folder != "" => {}  // It has gone since it was seen.
        else => fail e
      }

      continue
    }

    if folder != "" { found.folders.push(folder) }
    for entry in entries {
      path = names.join(folder, entry.name)
      if path == names.state or (path == names.state_mark and marks.has(shared, path)) { continue }
      if entry.stat.kind is :folder {
        pending.push(path)
      } else if ledger.files.get(path) is some(receipt) and may_be_accepted(receipt) {
        thing = survey_path(shared, path, entry.stat.kind) catch Disturbed(_) { continue }
        found.files.push((path, thing))
      } else {
        found.files.push((path, :other))
      }
    }
  }

  found
}

fn may_be_accepted(receipt: Receipt) -> Bool {
  receipt.standing is :offered | :matched and not receipt.own_versions().is_empty()
}

fn survey_path(shared: io.Folder, path: Str, kind: system.FileKind) -> Thing {
  {
    examine(shared, path, kind) catch io.Error { reason: :changed, .. } {
      examine_busy(shared.open(path))
    }
  } catch io.Error { reason: :missing, .. } {
    fail Disturbed { path }
  }
}

// A log may never hold still, so this goes by whether two more readings agree. Taking a file that
// was only touched for an edited one would keep it from later upgrades.
fn examine_busy(file: io.File) -> Thing {
  first = content_of(file) else return :other
  if content_of(file) == first { :file(first) } else { :other }
}
