// Works out which bundle owns each path after a change, from the receipts and the bundles alone.
import ./contents { Content, Mode }
import ./receipts { Ledger, Receipt }

// Staged software. `folders` has every folder in it, including those above its files, and
// its mode.
pub data Bundle { files: Map<Text, Content> = Map(), folders: Map<Text, Mode> = Map() }

pub data Request {
  incoming: Map<Text, Bundle> = Map(),  // the bundles to install or upgrade, by name
  leaving: Set<Text> = Set(),  // the bundles to remove
  donors: Set<Text> = Set(),  // the bundles that give up any file that an incoming one has
}

pub fn Request.replaces(self, bundle: Str) -> Bool { @incoming.has(bundle) or @leaving.has(bundle) }

// Whether the request asks a bundle to give up this file. It's worded apart from the code on
// purpose.
pub spec fn is_given_up(request: Request, path: Str, receipt: Receipt) -> Bool {
  request.incoming.has(receipt.bundle)
    or request.leaving.has(receipt.bundle)
    or (request.donors.has(receipt.bundle) and any _, taker in request.incoming {
      taker.files.has(path) or (receipt.standing is :beside(original) and taker.files.has(original))
    })
}

// Whether the change gives up this receipt. A waiting version goes along with its file.
pub fn Request.releases(self, path: Str, receipt: Receipt) -> Bool {
  claim result == is_given_up(self, path, receipt)

  if @replaces(receipt.bundle) { return true }
  @donors.has(receipt.bundle)
    and (@ships_file(path) or (receipt.standing is :beside(original) and @ships_file(original)))
}

fn Request.ships_file(self, path: Str) -> Bool {
  @incoming.any((_, bundle) => bundle.files.has(path))
}

pub spec fn is_incoming(
  incoming: Map<Text, Bundle>,
  name: Str,
  path: Str,
  content: Content,
) -> Bool {
  incoming.get(name) is some(bundle) and bundle.files.get(path) == content
}

pub data Shipped { bundle: Text, content: Content }

pub data Assignment {
  shipped: Map<Text, Shipped>,     // the files of the incoming bundles
  retained: Map<Text, Receipt>,    // the receipts that the change leaves alone
  bundles: Map<Text, List<Text>>,  // every bundle after the change, and its folders
  folder_users: Map<Text, Text>,   // each of those folders, and one bundle that ships it
}

pub type Conflict =
  | not_installed(bundle: Text)
  | shipped_twice(path: Text, first: Text, second: Text)
  | owned(path: Text, owner: Text, wanted_by: Text)
  | file_and_folder(path: Text, file_of: Text, folder_of: Text)

pub Conflict is Shown {
  fn text(self) -> Text {
    match self {
      :not_installed(bundle) => "{bundle} isn't installed"
      :shipped_twice(path, first, second) => "{first} and {second} both have {path}"
      :owned(path, owner, wanted_by) => "{wanted_by} can't have {path}, which belongs to {owner}"
      :file_and_folder(path, file_of, folder_of) =>
        "{path} is a file in {file_of}, but a folder in {folder_of}"
    }
  }
}

// A file passes from one bundle to another when its owner is a donor, or drops it in the same
// request, since the old receipts are given up before the new files are assigned.
pub fn assign(ledger: Ledger, request: Request) -> Assignment {
  // No file belongs to two bundles: each that's shipped goes to its own, and to no other.
  claim if succeeds {
    every name, bundle in request.incoming {
      every path, content in bundle.files {
        result.shipped.get(path) == Shipped { bundle: name, content }
      }
    }
  }

  claim if succeeds {
    every path, _ in result.shipped { not result.retained.has(path) }
  }

  // The other bundles keep their files.
  claim if succeeds {
    every path, receipt in ledger.files {
      request.releases(path, receipt) or result.retained.get(path) == receipt
    }
  }

  claim if succeeds {
    every path, receipt in result.retained {
      ledger.files.get(path) == receipt and not request.releases(path, receipt)
    }
  }

  claim if succeeds {
    every name, folders in ledger.bundles {
      request.replaces(name) or result.bundles.get(name) == folders
    }
  }

  claim if succeeds {
    every name, bundle in request.incoming { result.bundles.get(name) == bundle.folders.keys() }
  }

  // A bundle that leaves has nothing afterward.
  claim if succeeds {
    every name, _ in result.bundles { request.incoming.has(name) or not request.leaving.has(name) }
  }

  claim if succeeds {
    every path, file in result.shipped {
      is_incoming(request.incoming, file.bundle, path, file.content)
    }
  }

  // Every folder that's shipped has a user, and isn't any bundle's file.
  claim if succeeds {
    every _, folders in result.bundles {
      every path in folders { result.folder_users.has(path) }
    }
  }

  claim if succeeds {
    every path, _ in result.folder_users {
      not result.shipped.has(path) and not result.retained.has(path)
    }
  }

  claim if succeeds {
    every path, user in result.folder_users {
      result.bundles.get(user) is some(folders) and folders.has(path)
    }
  }

  for name in request.leaving.union(request.donors) {
    if not ledger.bundles.has(name) { fail Conflict.not_installed(name) }
  }

  shipped = shipped_files(request.incoming)
  retained = ledger.files.filter((path, receipt) => not request.releases(path, receipt))
  for path, file in shipped {
    if retained.get(path) is some(receipt) {
      fail Conflict.owned(path, receipt.bundle, file.bundle)
    }
  }

  var bundles = ledger.bundles.filter((name, _) => not request.replaces(name))
  for name, bundle in request.incoming { bundles[name] = bundle.folders.keys() }

  folder_users = users_of_folders(bundles)
  for path, user in folder_users {
    if shipped.get(path) is some(file) { fail Conflict.file_and_folder(path, file.bundle, user) }
    if retained.get(path) is some(receipt) { fail Conflict.owned(path, receipt.bundle, user) }
  }

  Assignment { shipped, retained, bundles, folder_users }
}

pub fn shipped_files(incoming: Map<Text, Bundle>) -> Map<Text, Shipped> {
  claim if succeeds {
    every name, bundle in incoming {
      every path, content in bundle.files { result.get(path) == Shipped { bundle: name, content } }
    }
  }

  claim if succeeds {
    every path, file in result { is_incoming(incoming, file.bundle, path, file.content) }
  }

  var shipped = Map<Text, Shipped>()
  for name, bundle in incoming {
    for path, content in bundle.files {
      if shipped.get(path) is some(first) { fail Conflict.shipped_twice(path, first.bundle, name) }
      shipped[path] = Shipped { bundle: name, content }
    }
  }

  shipped
}

fn users_of_folders(bundles: Map<Text, List<Text>>) -> Map<Text, Text> {
  claim every _, folders in bundles {
    every path in folders { result.has(path) }
  }

  claim every path, user in result { bundles.get(user) is some(folders) and folders.has(path) }

  var users = Map<Text, Text>()
  for name, folders in bundles {
    for path in folders { _ = users.get_or_insert(path, name) }
  }

  users
}
