// Histories of changes and edits, judged by the files and the reports, and never by the receipts.
import file_details
import sockets
import system { FakeDisk }
import ./views
import ./model { Item, Model, Order, State, Tree, Wordings }

with Fs, Disk, FileInfo, FileControl = FakeDisk.new()
with Signals = sockets.FakeSignals.new()

type Name = a | b | c

// Bundles ship these, and people save them too, so an edit can equal a bundle's version.
type Version = one | two | executable | link | link_to_folder

fn Version.item(self) -> Item {
  match self {
    :one => :file("one", 0o644)
    :two => :file("two", 0o644)
    :executable => :file("one", 0o755)
    :link => :link("one")
    :link_to_folder => :link("earlier")
  }
}

const mine: Item = :file("mine", 0o644)

// A bundle has a file f or not, and one other thing. So bundles often overlap.
data Layout { f: Version?, rest: Shape = :absent }

type Shape =
  | absent
  | file(Version)
  | empty_folder
  | folder(Version)
  | deep_folder(Version)
  | f_new(Version)
  | f_old(Version)

fn Layout.tree(self) -> Tree {
  var entries: List<(Text, Item)> = match @rest {
    :absent => []
    :file(version) => [("d", version.item())]
    :empty_folder => [("d", :folder)]
    :folder(version) => [("d", :folder), ("d/f", version.item())]
    :deep_folder(version) => [("d", :folder), ("d/e", :folder), ("d/e/f", version.item())]
    :f_new(version) => [("f.new", version.item())]
    :f_old(version) => [("f.old", version.item())]
  }

  if @f is some(version) { entries.push(("f", version.item())) }
  Map.of_pairs(entries)
}

table Spot | path: Str {
  f        | "f"
  f_new    | "f.new"
  f_old    | "f.old"
  d        | "d"
  in_d     | "d/f"
  in_d_new | "d/f.new"
  e        | "d/e"
  deep     | "d/e/f"
}

type Action =
  | install(Name, Layout)
  | install_both(Name, Layout, Name, Layout)
  | take_over(Name, Layout, donor: Name)
  | upgrade(Name, Version)  // the same paths as before
  | deploy(Name, Layout)    // along with every other installed bundle, as it is
  | adopt(Name, Layout)
  | adopt_again(Name)      // the version that's installed
  | move_in(Name, Layout)  // copies it by hand, and adopts it along with every installed bundle
  | remove(Name)
  | save(Spot)
  | save_version(Spot, Version)
  | make_private(Spot)
  | make_unreadable(Spot)
  | make_readable(Spot)  // with the mode that it's shipped with, as if its owner came back
  | accept(Spot)         // by hand
  | run_accept(Spot)
  | run_accept_all  // every file that has been given a copy
  | make_folder(Spot)
  | delete(Spot)

// Reads as root does.
fn read_tree() -> Tree {
  Fs.ignores_modes = true
  top = io.Folder.open_to_read("top")
  entries = top.walk(path => path != ".lodge").filter(entry => entry.name != ".lodge")
  tree = Map.of(
    entries,
    entry => (
      entry.name,
      match entry.stat.kind {
        :folder => Item.folder
        :link => :link(file_details.link_target_in(top, entry.name).utf8_lossy())
        else => :file(
          top.read_text(entry.name),
          file_details.metadata_of(top.open(entry.name)).mode & 0o7777,
        )
      },
    ),
  )

  Fs.ignores_modes = false
  tree
}

fn put(folder: io.Folder, path: Str, item: Item) {
  match item {
    :folder => folder.make_folders(path)
    :link(target) => file_details.make_symlink_below(folder, path, target)
    :file(text, mode) => {
      folder.save(path, text)
      file_details.set_metadata(folder, path, mode: mode)
    }
  }
}

fn stage(name: Str, tree: Tree) -> io.Folder {
  io.remove_tree("stage/{name}")
  staged = io.Folder.open_or_create("stage/{name}")
  for path, item in tree { put(staged, path, item) }
  staged
}

// `earlier_folders` are those that were there before any installation, until someone deletes them.
// `unread` has the version that was shipped at each path whenever a change couldn't read it.
type History {
  model: Model = Model {},
  earlier_folders: Set<Text>,
  unread: List<(Text, Item)> = [],
}

fn History.new(has_d: Bool) -> History {
  top = io.Folder.open_or_create("top")
  put(top, "earlier", :folder)
  put(top, "earlier/f", Version.one.item())
  if has_d { put(top, "d", :folder) }
  History { earlier_folders: Set.of(top.list_names()) }
}

fn History.change(edit self, order: Order) {
  var request = Request {}, sources = Map<Text, io.Folder>()
  if order.leaving is some(name) { request.leaving.add(name) }
  if order.donor is some(name) and @model.bundles.has(name) { request.donors.add(name) }
  for name, tree in order.incoming {
    sources[name] = stage(name, tree)
    request.incoming[name] = disk.read_bundle(sources[name])
  }

  before = read_tree()
  start = State { model: @model, tree: before }
  check_unreadable_files(start)
  predicted = @model.predict(before, order)
  printed = change("top", request, sources) catch e {
    expect predicted is none and e is ownership.Conflict(_) | plans.Blocked(_)
    expect read_tree() == before
    return
  }

  // This much has to hold even if the model shares a mistake with the program.
  after = read_tree()
  for path, item in before {
    is_a_bystanders = @model.bundles.any((name, tree) => not order.names(name) and tree.has(path))
    if item == mine or @earlier_folders.has(path) or is_a_bystanders {
      expect after.get(path) == item
    }

    shipped =
      @model.bundles.filter_map((_, tree) => copy tree.get(@model.copies.get(path) else path))
    if item is not :folder and after.get(path) != item {
      expect shipped.has(item) or @unread.has((path, item))
    }

    if item.is_unreadable() {
      expect after.get(path) == item and not printed.contains("kept {path}: it has been edited")
      for version in shipped { @unread.push_unique((path, version)) }
    }
  }

  outcome = predicted else panic("the change should have been refused")
  expect after == outcome.tree
  check_report(printed, model.report(start, order, outcome))

  // No change goes unreported, so a bundle on its own is only up to date if nothing at all changed.
  if order.leaving is none {
    expect (printed.count(": up to date\n") == order.incoming.size) == (outcome == start)
  }

  @model = outcome.model
}

fn History.adopt(edit self, incoming: Map<Text, Tree>) {
  var request = Request {}
  for name, tree in incoming { request.incoming[name] = disk.read_bundle(stage(name, tree)) }

  before = read_tree()
  predicted = State { model: @model, tree: before }.adopt(incoming)
  receipts = Fs.files.get("top/.lodge/receipts.json").map(bytes => copy bytes)
  printed = adopt("top", request) catch e {
    expect predicted is none
    expect e is adoptions.Refusal(_) | ownership.Conflict(_) | plans.Blocked(_)
    expect read_tree() == before and Fs.files.get("top/.lodge/receipts.json") == receipts
    return
  }

  (next, lines) = predicted else panic("the adoption should have been refused")
  expect read_tree() == before and printed.lines().map(line => copy line) == lines
  @model = next
}

fn History.accept(edit self, paths: [Text]) {
  before = read_tree()
  predicted = State { model: @model, tree: before }.accept(Set.of(paths))
  receipts = Fs.files.get("top/.lodge/receipts.json").map(bytes => copy bytes)
  printed = accept("top", paths) catch e {
    expect predicted is none and e is acceptances.Refusal(_)
    expect read_tree() == before and Fs.files.get("top/.lodge/receipts.json") == receipts
    return
  }

  // This much has to hold even if the model shares a mistake with the program.
  after = read_tree()
  expect after.values().count(item => item == mine) == before.values().count(item => item == mine)
  for path in paths {
    name = @model.owner(path) else panic("a bundle ships each accepted file")
    shown = views.show("top", name)
    expect after.get(path) == @model.bundles[name][path]
      and shown.lines().has("{path}: as installed")
    expect not shown.contains("the new version of {path}\n")
  }

  (outcome, lines) = predicted else panic("the acceptance should have been refused")
  expect after == outcome.tree and printed.lines().map(line => copy line) == lines
  @model = outcome.model
}

// Someone copies in each part of `tree` that has a free place.
fn History.copy_by_hand(edit self, tree: Tree) {
  for path, item in tree {
    spot = Spot.all.first_where(spot => spot.path == path) else panic("every path is a spot")
    if not read_tree().has(path) { @overwrite(spot, item) }
  }
}

fn check_report(printed: Str, expected: [Wordings]) {
  lines = printed.lines().map(line => copy line)
  closest =
    expected.map(wordings => copy (wordings.first_where(line => lines.has(line)) else wordings[0]))
  expect lines.sorted() == closest.sorted()
}

fn check_unreadable_files(state: State) {
  for name, _ in state.model.bundles {
    shown = views.show("top", name)
    expected = state.unreadable_lines(name)
    expect expected.all(line => shown.lines().has(line))
    expect shown.count("can't be read") == expected.count(line => line.ends_with("can't be read"))
  }
}

fn check_leftovers(state: State) {
  total = state.unowned_files().size.with_noun("file", "files")
  expect views.list_leftovers("top").lines().map(line => copy line)
    == state.leftover_lines() + ["total: {total}"]
}

// Someone deletes whatever is at `spot`, and puts `item` there, if it has a folder to go in.
fn History.overwrite(edit self, spot: Spot, item: Item?) {
  (folder, name) = spot.path.cut_last('/')
  if name is not none and read_tree().get(folder) != :folder { return }

  top = io.Folder.open_to_edit("top")
  top.remove_tree(spot.path)
  @earlier_folders.swap_remove(spot.path)
  if item is some(new) { put(top, spot.path, new) }
}

fn only(name: Name, take tree: Tree) -> Map<Text, Tree> { Map.of_pairs([(name.name, tree)]) }

fn History.act(edit self, action: Action) {
  match action {
    :install(name, layout) => @change(Order { incoming: only(name, layout.tree()) })
    :install_both(first, its, second, other) => @change(Order {
      incoming: Map.of_pairs([(first.name, its.tree()), (second.name, other.tree())]),
    })
    :take_over(name, layout, donor) =>
      @change(Order { incoming: only(name, layout.tree()), donor: donor.name })
    :upgrade(name, version) => {
      var tree = copy @model.bundles.get(name.name) else Layout { f: version }.tree()
      for path in tree.keys() {
        if tree[path] is not :folder { tree[path] = version.item() }
      }

      @change(Order { incoming: only(name, tree) })
    }
    :deploy(name, layout) => {
      var incoming = copy @model.bundles
      incoming[name.name] = layout.tree()
      @change(Order { incoming })
    }
    :adopt(name, layout) => @adopt(only(name, layout.tree()))
    :adopt_again(name) => if @model.bundles.get(name.name) is some(tree) {
      @adopt(only(name, copy tree))
    }
    :move_in(name, layout) => {
      var incoming = copy @model.bundles
      incoming[name.name] = layout.tree()
      @copy_by_hand(layout.tree())
      @adopt(incoming)
    }
    :remove(name) => @change(Order { leaving: name.name })
    :save(spot) => @overwrite(spot, mine)
    :save_version(spot, version) => @overwrite(spot, version.item())
    :make_private(spot) => if read_tree().get(spot.path) is some(:file(text, _)) {
      @overwrite(spot, :file(text, 0o600))
    }
    :make_unreadable(spot) => if read_tree().get(spot.path) is some(:file(text, _)) {
      @overwrite(spot, :file(text, 0o200))
    }
    :make_readable(spot) => if read_tree().get(spot.path) is some(:file(text, 0o200)) {
      @overwrite(spot, :file(text, 0o644))
    }
    :accept(spot) => if read_tree().get("{spot.path}.new") is some(:file(_, _) | :link(_)) {
      @overwrite(spot, none)
      io.Folder.open_to_edit("top").rename("{spot.path}.new", spot.path)
    }
    :run_accept(spot) => @accept([spot.path])
    :run_accept_all => if not @model.copies.is_empty() { @accept(@model.copies.values()) }
    :make_folder(spot) => @overwrite(spot, :folder)
    :delete(spot) => @overwrite(spot, none)
  }
}

fn check_history(has_d: Bool, actions: [Action]) {
  var history = History(has_d)
  for action in actions {
    history.act(action)
    check_leftovers(State { model: history.model, tree: read_tree() })
  }

  for name in Name.all { history.act(:remove(name)) }
  expect io.list_names("top").all(name => not name.starts_with(".lodge"))
}

test "no history loses someone's work, or leaves a bundle's behind" (
  has_d: Bool,
  actions: List<Action>,
) {
  check_history(has_d, actions)
}

// A history so far, with the disk that it left.
type Branch { history: History, disk: FakeDisk }

// Tries each action in every state that they can reach, which random histories seldom do.
fn check_every_history(actions: [Action]) {
  var first_disk = FakeDisk.new(), seen = Set<Text>(), pending = List<Branch>()
  history = with Fs, Disk, FileInfo, FileControl = edit first_disk { History(has_d: false) }
  pending.push(Branch { history, disk: first_disk })
  while pending.pop() is some(branch) {
    for action in actions {
      var next = copy branch.history, its_disk = copy branch.disk
      state = with Fs, Disk, FileInfo, FileControl = edit its_disk {
        next.act(action)
        State { model: next.model, tree: read_tree() }
      }

      if not seen.add(state.key()) { continue }
      with Fs, Disk, FileInfo, FileControl = edit its_disk { check_leftovers(state) }

      // Old files could pile up for ever.
      if state.tree.any((path, _) => path.ends_with(".old.2")) { continue }
      pending.push(Branch { history: next, disk: its_disk })
    }
  }

  expect seen.size > 100  // So the search didn't stop short.
}

test "every history of one file and its new version agrees with the model" {
  var actions: List<Action> = [:remove(:a), :accept(:f), :make_private(:f), :make_folder(:f)]
  for version in [Version.one, :two] { actions.push(:install(:a, Layout { f: version })) }
  for spot in [Spot.f, :f_new] {
    actions += [:save(spot), :save_version(spot, :one), :save_version(spot, :two), :delete(spot)]
  }

  check_every_history(actions)
}

test "every history of a file and a new version that can't be read agrees with the model" {
  var actions: List<Action> = [:remove(:a), :accept(:f), :save_version(:f, :one), :make_folder(:f)]
  for version in [Version.one, :two] { actions.push(:install(:a, Layout { f: version })) }
  for spot in [Spot.f, :f_new] { actions += [:make_unreadable(spot), :delete(spot)] }
  check_every_history(actions)
}

test "every history of a file that only some upgrades can read agrees with the model" {
  set_time_limit(120s)
  var actions: List<Action> = [:remove(:a), :accept(:f), :save(:f), :adopt_again(:a)]
  actions += [:make_unreadable(:f), :make_readable(:f), :delete(:f_new)]
  for version in [Version.one, :two] { actions.push(:install(:a, Layout { f: version })) }
  check_every_history(actions)
}

test "every history of a file that an upgrade drops unread agrees with the model" {
  set_time_limit(120s)
  check_every_history([
    :install(:a, Layout { f: none, rest: :folder(:one) }),
    :install(:a, Layout { f: none }),
    :take_over(:b, Layout { f: none, rest: :folder(:two) }, donor: :a),
    :remove(:b),
    :make_unreadable(:in_d),
    :make_readable(:in_d),
    :make_unreadable(:in_d_new),
    :save(:in_d),
    :delete(:d),
  ])
}

test "every history of two bundles that want one file agrees with the model" {
  check_every_history([
    :install(:a, Layout { f: :one }),
    :take_over(:a, Layout { f: :two }, donor: :b),
    :take_over(:b, Layout { f: :two }, donor: :a),
    :take_over(:b, Layout { f: none, rest: :f_new(:two) }, donor: :a),
    :install_both(:a, Layout { f: none }, :b, Layout { f: :one }),
    :remove(:a),
    :remove(:b),
    :save(:f),
    :accept(:f),
    :delete(:f_new),
  ])
}

test "every history of a folder that two bundles share agrees with the model" {
  check_every_history([
    :install(:a, Layout { f: none, rest: :deep_folder(:one) }),
    :install(:a, Layout { f: none, rest: :file(:link_to_folder) }),
    :install(:b, Layout { f: none, rest: :empty_folder }),
    :remove(:a),
    :remove(:b),
    :save(:deep),
    :save_version(:d, :link_to_folder),
    :make_folder(:d),
    :make_folder(:e),
    :delete(:d),
    :accept(:d),
  ])
}

test "every history of an edited file in bundles deployed together agrees with the model" {
  check_every_history([
    :deploy(:a, Layout { f: :one }),
    :deploy(:a, Layout { f: :two }),
    :deploy(:b, Layout { f: none }),
    :deploy(:b, Layout { f: none, rest: :f_new(:two) }),
    :save(:f),
    :accept(:f),
    :delete(:f),
    :delete(:f_new),
  ])
}

test "every history of a folder in bundles deployed together agrees with the model" {
  var actions: List<Action> = [:make_folder(:d), :save(:in_d), :delete(:d)]
  for name in Name.all {
    for rest in [Shape.absent, :empty_folder] {
      actions.push(:deploy(name, Layout { f: none, rest }))
    }
  }

  check_every_history(actions)
}

test "every history of a file that's adopted agrees with the model" {
  set_time_limit(120s)
  var actions: List<Action> = [:remove(:a), :adopt_again(:a), :accept(:f), :delete(:f)]
  actions += [:save(:f), :save_version(:f, :one), :make_private(:f), :make_unreadable(:f)]
  actions += [:delete(:f_new), :save_version(:d, :one)]
  for version in [Version.one, :two] {
    layout = Layout { f: version, rest: :file(:one) }
    actions += [:install(:a, layout), :adopt(:a, layout)]
  }

  check_every_history(actions)
}

test "every history of bundles that move in beside an installed one agrees with the model" {
  check_every_history([
    :install(:a, Layout { f: :one, rest: :empty_folder }),
    :move_in(:b, Layout { f: none, rest: :deep_folder(:link) }),
    :move_in(:b, Layout { f: none, rest: :f_new(:one) }),
    :take_over(:b, Layout { f: :two }, donor: :a),
    :adopt(:a, Layout { f: :one, rest: :empty_folder }),
    :remove(:a),
    :remove(:b),
    :save(:f),
    :delete(:d),
  ])
}

test "every history of a file that's accepted agrees with the model" {
  var actions: List<Action> = [:remove(:a), :run_accept(:f), :save(:f), :save_version(:f, :one)]
  actions += [:make_unreadable(:f), :make_folder(:f), :delete(:f), :delete(:f_new)]
  for version in [Version.one, :link] { actions.push(:install(:a, Layout { f: version })) }
  check_every_history(actions)
}

test "every history of two bundles whose files are accepted together agrees with the model" {
  check_every_history([
    :install(:a, Layout { f: :one }),
    :install(:b, Layout { f: none, rest: :f_old(:two) }),
    :take_over(:b, Layout { f: :two }, donor: :a),
    :run_accept_all,
    :remove(:b),
    :save(:f),
    :save(:f_old),
    :delete(:f_old),
  ])
}
