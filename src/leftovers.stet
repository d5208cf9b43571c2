// Works out which files in a shared folder are no bundle's, and the line that counts each.
import ./contents { Thing }
import ./names
import ./receipts { Ledger, Receipt, is_not_placed }

// All that could be reached in a shared folder, apart from the installer's own records.
pub data Inventory {
  files: List<(Text, Thing)> = [],  // everything but folders, with its path
  folders: List<Text> = [],         // those that were listed
  closed_folders: List<Text> = [],  // those that this user may not list
}

pub type Kind = folder | closed_folder | not_adopted(bundle: Text) | stray

// A line of the report, and the number of files that it stands for.
pub data Leftover { kind: Kind, files: Int = 0 }

// Whether a file is a bundle's, even if it's edited. It's worded apart from the code on purpose.
spec fn is_owned(ledger: Ledger, path: Str, found: Thing) -> Bool {
  ledger.files.get(path) is some(receipt) and match receipt.standing {
    :placed | :beside(_) => true
    :offered => found == :file(receipt.content) or found is :nothing or is_earlier(receipt, found)
    :matched => found is :nothing or is_earlier(receipt, found)
  }
}

spec fn is_earlier(receipt: Receipt, found: Thing) -> Bool {
  found is :file(content) and receipt.earlier.has(content)
}

spec fn count_unowned(ledger: Ledger, files: [(Text, Thing)]) -> Int {
  files.count(((path, found)) => not is_owned(ledger, path, found))
}

// Returns the lines, by path.
pub fn find(ledger: Ledger, inventory: Inventory) -> Map<Text, Leftover> {
  // The lines add up to the number of files that are no bundle's.
  claim result.values().sum(line => line.files) == count_unowned(ledger, inventory.files)

  var shipped = Set<Text>(), lines = Map<Text, Leftover>()
  for _, folders in ledger.bundles { shipped.extend(folders) }

  for path in inventory.folders {
    if not shipped.has(path) and listed_as(path, shipped) == path {
      lines[path] = Leftover { kind: :folder }
    }
  }

  for path in inventory.closed_folders { lines[path] = Leftover { kind: :closed_folder } }

  prove every _, line in lines { line.files == 0 }
  prove lines.values().sum(line => line.files) == 0
  for at, (path, found) in inventory.files {
    invariant lines.values().sum(line => line.files) == count_unowned(ledger, inventory.files[..at])

    receipt = ledger.files.get(path)
    if receipt is some(had) and not is_not_placed(had, found) { continue }

    // The line of a folder that holds the file is there already.
    kind: Kind = if receipt is some(had) and had.is_shipped() {
      :not_adopted(had.bundle)
    } else {
      :stray
    }

    lines.get_or_insert(listed_as(path, shipped), Leftover { kind }).files += 1
  }

  lines
}

// The outermost folder above `path` that isn't shipped, or else `path` itself.
fn listed_as(path: Str, shipped: Set<Text>) -> Str {
  var line = path
  while line.has('/') and not shipped.has(names.parent(line)) { line = names.parent(line) }
  line
}

expect listed_as("a/b/c/d", Set.of<Text>(["a"])) == "a/b"
expect listed_as("a/b/c/d", Set<Text>()) == "a"
expect listed_as("a/b", Set.of<Text>(["a"])) == "a/b"
