// Works out which files in a shared folder are no bundle's, and the line that counts each.
import ./contents { Thing }
import ./names
import ./receipts { Ledger, is_not_placed }

// All that could be reached in a shared folder, apart from the installer's own records.
pub data Inventory {
  files: Map<Text, Thing> = Map(),  // everything but folders, by path
  folders: List<Text> = [],         // those that were listed
  closed_folders: List<Text> = [],  // those that this user may not list
}

// What a line of the report stands for.
pub type Leftover = folder(files: Int) | closed_folder | not_adopted(bundle: Text) | stray

pub fn Leftover.file_count(self) -> Int {
  match self {
    :folder(files) => files
    :closed_folder => 0
    :not_adopted(_) | :stray => 1
  }
}

// Returns the lines, by path.
pub fn find(ledger: Ledger, inventory: Inventory) -> Map<Text, Leftover> {
  var shipped = Set<Text>(), lines = Map<Text, Leftover>()
  for _, folders in ledger.bundles { shipped.extend(folders) }

  for path in inventory.folders {
    if not shipped.has(path) and listed_as(path, shipped) == path { lines[path] = :folder(0) }
  }

  for path in inventory.closed_folders { lines[path] = :closed_folder }

  for path, found in inventory.files {
    receipt = ledger.files.get(path)
    if receipt is some(had) and not is_not_placed(had, found) { continue }
    line = listed_as(path, shipped)
    lines[line] = if line != path {
      :folder(lines[line].file_count() + 1)
    } else if receipt is some(had) {
      :not_adopted(had.bundle)
    } else {
      :stray
    }
  }

  lines
}

// The outermost folder above `path` that isn't shipped, or else `path` itself.
fn listed_as(path: Str, shipped: Set<Text>) -> Str {
  var line = path
  while line.has('/') and not shipped.has(names.parent(line)) { line = names.parent(line) }
  line
}

expect listed_as("a/b/c/d", Set.of<Text>(["a"])) == "a/b"
expect listed_as("a/b/c/d", Set<Text>()) == "a"
expect listed_as("a/b", Set.of<Text>(["a"])) == "a/b"
