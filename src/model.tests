// A plain model of the shared folder, written from NOTES.md. It uses none of the program's code.

pub type Item = folder | file(text: Text, mode: Int) | link(target: Text)
pub type Tree = Map<Text, Item>

pub fn Item.is_unreadable(self) -> Bool { self is :file(_, mode) and mode & 0o400 == 0 }

pub data Order { incoming: Map<Text, Tree> = Map(), leaving: Text? = none, donor: Text? = none }

pub fn Order.names(self, bundle: Str) -> Bool {
  @incoming.has(bundle) or bundle == @leaving or bundle == @donor
}

pub data Model {
  bundles: Map<Text, Tree> = Map(),  // what each installed bundle ships
  copies: Map<Text, Text> = Map(),  // where each new version was put, and the file that it's for
  lookalikes: Set<Text> = Set(),  // people's files that a bundle's version equaled, or may have
  created: Set<Text> = Set(),  // the folders that lodge made
  written: Set<Text> = Set(),  // the files that lodge wrote or adopted, even if edited
  unchecked: Map<Text, List<Item>> = Map(),  // what was lodge's when upgrades couldn't read a file
  dropped: Map<Text, Text> = Map(),  // unreadable files that are due to go, and their bundles
}

// The model and the files at one moment.
pub data State { model: Model, tree: Tree }

fn has_file(tree: Tree, path: Str) -> Bool { tree.get(path) is some(item) and item is not :folder }

// The bundle that ships a file at `path`, or whose new version was put there, or that dropped it.
pub fn Model.owner(self, path: Str) -> Text? {
  if @dropped.get(path) is some(name) { return name }
  for name, tree in @bundles {
    if has_file(tree, @copies.get(path) else path) { return name }
  }

  none
}

fn Model.version(self, path: Str) -> Item? {
  if @dropped.has(path) { return none }
  @bundles[try @owner(path)][@copies.get(path) else path]
}

fn Model.folder_users(self, path: Str) -> List<Text> {
  @bundles.keys().filter(name => @bundles[name].get(path) == :folder)
}

fn Model.ships_folder(self, path: Str) -> Bool { not @folder_users(path).is_empty() }

fn Model.is_lodges(self, path: Str, item: Item?) -> Bool {
  if item == :folder { return @created.has(path) }
  item is some(found) and @own_versions(path).has(found)
}

fn Model.own_versions(self, path: Str) -> List<Item> {
  var versions = copy @unchecked.get(path) else []
  if @version(path) is some(item) and not @lookalikes.has(path) { versions.push_unique(item) }
  versions
}

// Returns none if the order has to be refused.
pub fn Model.predict(self, before: Tree, order: Order) -> State? {
  if order.leaving is some(name) and not @bundles.has(name) { return none }

  var next = @without_what_is_given_up(order)
  var tree =
    before.filter((path, item) => not @is_lodges(path, item) or next.owner(path) is not none)
  for name, shipped in order.incoming {
    for path, item in shipped {
      is_clash = if item is :folder { has_file(tree, path) } else { next.ships_folder(path) }

      if is_clash or next.owner(path) is not none { return none }
    }

    next.bundles[name] = shipped
  }

  // Of lodge's folders, those stay that are still shipped, or have something in them that stays.
  next.created = @created.filter(path => next.ships_folder(path))
  for path, item in before {
    is_needed = next.created.has(path) or tree.any((below, _) => below.starts_with("{path}/"))
    if item is :folder and is_needed { tree[path] = :folder }
  }

  var outcome = State { model: next, tree }
  for _, shipped in order.incoming {
    for path, item in shipped { outcome.place(path, item, self, before) }
  }

  for path, item in before {
    if item.is_unreadable() and order.leaving is none and outcome.model.owner(path) is none {
      outcome.remember(path, self)
    }
  }

  outcome
}

// An upgrade doesn't forget an unreadable file that may be lodge's.
fn State.remember(edit self, path: Str, earlier: Model) {
  name = earlier.owner(path) else return
  if earlier.own_versions(path).is_empty() { return }
  if earlier.written.has(path) { @model.written.add(path) }
  if earlier.copies.get(path) is some(original)
      and @model.version(original) == earlier.version(path)
      and not @model.is_lodges(original, @tree.get(original)) {
    @model.copies[path] = original
  } else {
    @model.dropped[path] = name
    @model.unchecked[path] = earlier.own_versions(path)
  }
}

fn Model.without_what_is_given_up(self, order: Order) -> Model {
  var next = copy self
  next.bundles.retain((name, _) => name != order.leaving and not order.incoming.has(name))
  next.dropped = @dropped.filter((_, name) => next.bundles.has(name))
  if order.donor is some(donor) and edit next.bundles.get(donor) is some(given) {
    for _, taken in order.incoming {
      given.retain((path, item) => item is :folder or not has_file(taken, path))
      next.copies.retain((path, _) => @owner(path) != donor or not has_file(taken, path))
      next.dropped.retain((path, name) => name != donor or not has_file(taken, path))
    }
  }

  next.copies = next.copies.filter((path, _) => next.owner(path) is not none)
  next.lookalikes = @lookalikes.filter(path => next.owner(path) is not none)
  next.written = @written.filter(path => next.owner(path) is not none)
  next.unchecked = @unchecked.filter((path, _) => next.owner(path) is not none)
  next
}

fn State.place(edit self, path: Str, item: Item, earlier: Model, before: Tree) {
  if not @tree.has(path) {
    @tree[path] = item
    if item is :folder { @model.created.add(path) } else { @model.written.add(path) }
    return
  }

  if item is :folder { return }

  is_known = earlier.version(path) == item and not earlier.copies.has(path)
  if @tree[path] == item or (is_known and earlier.lookalikes.has(path)) {
    @model.lookalikes.add(path)
  } else if earlier.written.has(path) and not earlier.copies.has(path) {
    @model.written.add(path)
  } else if @tree[path].is_unreadable() and not is_known {
    @model.lookalikes.add(path)
  }

  // A file that can't be read is lodge's if it would have been before.
  if is_known and @tree[path] != item and earlier.unchecked.get(path) is some(versions) {
    @model.unchecked[path] = versions
  } else if not is_known and @tree[path].is_unreadable() {
    versions = earlier.own_versions(path)
    if not versions.is_empty() { @model.unchecked[path] = versions }
  }

  is_waiting =
    earlier.copies.any((at, original) => original == path and earlier.is_lodges(at, before.get(at)))
  if @tree[path] == item or (is_known and not is_waiting) { return }

  at = @free_name("{path}.new")
  @tree[at] = item
  @model.copies[at] = path
  @model.written.add(at)
}

fn State.free_name(self, first_choice: Str) -> Text {
  var at: Text = first_choice, number = 1
  while @tree.has(at) or @model.owner(at) is not none or @model.ships_folder(at) {
    number += 1
    at = "{first_choice}.{number}"
  }

  at
}

// A line of a report, in each way that it may be worded.
pub type Wordings = List<Text>

// The lines that the report of a change has to have, in any order.
pub fn report(before: State, order: Order, after: State) -> List<Wordings> {
  var lines = List<Wordings>()
  for path in Set.of(before.tree.keys() + after.tree.keys()) {
    for line in changes_at(path, before, after) { lines.push([line]) }
    if why_file_stays(path, before, order, after) is some(line) { lines.push([line]) }
    if why_folder_stays(path, before, after) is some(wordings) { lines.push(wordings) }
  }

  if order.leaving is some(name) { lines.push(["{name}: removed"]) }
  for name, _ in order.incoming {
    news = if before.part_of(name) == after.part_of(name) { "up to date" } else { "upgraded" }
    lines.push(["{name}: {if before.model.bundles.has(name) { news } else { "installed" }}"])
  }

  lines
}

// Whether `path` is one of a bundle's files, a new version of one, or a folder that it ships.
fn Model.is_part_of(self, name: Str, path: Str) -> Bool {
  @owner(path) == name or @folder_users(path).has(name)
}

// The state with everything left out that isn't this bundle's.
fn State.part_of(self, name: Str) -> State {
  State {
    tree: @tree.filter((path, _) => @model.is_part_of(name, path)),
    model: Model {
      bundles: @model.bundles.filter((bundle, _) => bundle == name),
      copies: @model.copies.filter((path, _) => @model.is_part_of(name, path)),
      lookalikes: @model.lookalikes.filter(path => @model.is_part_of(name, path)),
      created: @model.created.filter(path => @model.is_part_of(name, path)),
      written: @model.written.filter(path => @model.is_part_of(name, path)),
      unchecked: @model.unchecked.filter((path, _) => @model.is_part_of(name, path)),
      dropped: @model.dropped.filter((_, bundle) => bundle == name),
    },
  }
}

fn changes_at(path: Str, before: State, after: State) -> List<Text> {
  var lines = List<Text>()
  if before.model.owner(path) is some(from) and after.model.owner(path) is some(to) and from != to {
    lines.push("passed {path} from {from} to {to}")
  }

  if before.tree.get(path) == after.tree.get(path) { return lines }
  if has_file(before.tree, path) and has_file(after.tree, path) {
    return lines + ["replaced {path}"]
  }

  for (verb, found) in [("removed", before.tree.get(path)), ("added", after.tree.get(path))] {
    if found is some(item) {
      lines.push("{verb} {path}{if item is :folder { "/" } else { "" }}")
    }
  }

  lines
}

// A file is explained if it's someone's, and an incoming bundle ships it or its bundle gives it up.
fn why_file_stays(path: Str, before: State, order: Order, after: State) -> Text? {
  found = try before.tree.get(path)
  is_someones =
    after.tree.get(path) == found and (found is :folder or not before.model.is_lodges(path, found))
  is_shipped = order.incoming.any((_, tree) => has_file(tree, path))
  is_given_up = before.model.owner(path) is not none
    and before.model.without_what_is_given_up(order).owner(path) is none
  if not is_someones or not (is_shipped or is_given_up) { return none }

  was_written = if is_shipped {
    after.model.written.has(path)
  } else {
    before.model.written.has(path)
  }

  if_written = if found.is_unreadable() { "lodge can't read it" } else { "it has been edited" }
  line = "kept {path}: {if was_written { if_written } else { "lodge didn't put it there" }}"
  for at, original in after.model.copies {
    if original == path and not after.tree[at].is_unreadable() {
      return "{line}, so the new version is {at}"
    }
  }

  line
}

// What `show` has to say of each of a bundle's files that can't be read.
pub fn State.unreadable_lines(self, name: Str) -> List<Text> {
  hidden = @tree.filter((path, item) => item.is_unreadable() and @model.owner(path) == name)
  hidden.map((path, _) => {
    "{path}: {if @model.written.has(path) { "can't be read" } else { "not put there by lodge" }}"
  })
}

// A folder is explained if a bundle stops shipping it, and it or what took its place is still
// there.
fn why_folder_stays(path: Str, before: State, after: State) -> Wordings? {
  found = try before.tree.get(path)
  users = after.model.folder_users(path)
  is_dropped = before.model.folder_users(path).any(name => not users.has(name))
  if not is_dropped or after.tree.get(path) != found { return none }

  if found is not :folder { return ["kept {path}: someone put it in place of a folder"] }
  if not before.model.created.has(path) { return ["kept {path}/: lodge didn't create it"] }
  if not users.is_empty() { return users.map(user => "kept {path}/: {user} uses it") }

  paths = after.tree.keys()
  names = paths.filter_map(below => below.strip_prefix("{path}/")).filter(name => not name.has('/'))
  ["kept {path}/: it still holds {names.sorted().join(", ")}"]
}

// Whether `show` has to say "not put there by lodge".
fn State.is_not_placed(self, path: Str) -> Bool {
  @tree.has(path)
    and @model.owner(path) is not none
    and not @model.written.has(path)
    and (@tree[path] is :folder or not @model.is_lodges(path, @tree[path]))
}

// Returns the model after an adoption, and the lines of its report, or none if it has to be
// refused.
pub fn State.adopt(self, incoming: Map<Text, Tree>) -> (Model, List<Text>)? {
  var next = copy self, lines = Map<Text, Text>()
  for name, shipped in incoming {
    if not next.may_adopt(name, shipped) { return none }
    next.model.bundles[name] = shipped
    for path, item in shipped {
      if item is :folder or (@model.bundles.has(name) and not @is_not_placed(path)) { continue }
      lines[path] = adoption_line(path, item, @tree.get(path))
      if @tree.get(path) is some(found) and not found.is_unreadable() {
        next.model.written.add(path)
        next.model.lookalikes.swap_remove(path)
        _ = next.model.unchecked.swap_remove(path)
      } else {
        next.model.lookalikes.add(path)
      }
    }
  }

  closing = incoming.map((name, _) => {
    "{name}: {if @part_of(name) == next.part_of(name) { "up to date" } else { "adopted" }}"
  })

  (next.model, lines.keys().sorted().map(path => copy lines[path]) + closing)
}

fn State.may_adopt(self, name: Str, shipped: Tree) -> Bool {
  if shipped.any((path, item) => item is :folder and has_file(@tree, path)) { return false }
  if @model.bundles.get(name) is some(installed) { return installed == shipped }

  is_clash = shipped.any((path, item) => {
    @model.owner(path) is not none or (item is not :folder and @model.ships_folder(path))
  })

  not is_clash and shipped.any((path, item) => item is not :folder and @tree.get(path) == item)
}

fn adoption_line(path: Str, staged: Item, found: Item?) -> Text {
  item = found else return "missing {path}"
  if item == staged { return "adopted {path}" }
  if item.is_unreadable() { return "kept {path}: lodge can't read it" }
  if item is :file(text, _) and staged is :file(staged_text, _) and text == staged_text {
    return "kept {path}: only its mode differs"
  }

  "kept {path}: it differs"
}

// The copy that `show` has to call the new version of `path`.
fn State.waiting_copy(self, path: Str) -> Text? {
  for at, original in @model.copies {
    if original == path and has_file(@tree, at) and @model.is_lodges(at, @tree[at]) { return at }
  }

  none
}

// Returns the state after an acceptance, and the lines of its report, or none if it has to be
// refused.
pub fn State.accept(self, paths: Set<Text>) -> (State, List<Text>)? {
  var next = copy self, lines = List<Text>()
  for path in paths.keys().sorted() {
    waiting = try @waiting_copy(path)
    found = @tree.get(path)
    if found is some(item) and (item is :folder or item.is_unreadable()) { return none }

    var line = "accepted {path}"
    if found is some(item) and not @model.is_lodges(path, item) {
      at = next.free_name("{path}.old")
      next.tree[at] = item
      line += ", and yours is {at}"
    }

    lines.push(line)
    next.tree[path] = try @model.version(path)
    next.model.written.add(path)
    next.model.lookalikes.swap_remove(path)
    _ = next.model.unchecked.swap_remove(path)
    _ = next.tree.swap_remove(waiting)
    _ = next.model.copies.swap_remove(waiting)
    next.model.written.swap_remove(waiting)
  }

  (next, lines)
}

// The files that are no bundle's.
pub fn State.unowned_files(self) -> List<Text> {
  @tree.keys().filter(path => {
    has_file(@tree, path) and (@model.owner(path) is none or @is_not_placed(path))
  })
}

// The report of `leftovers`, but for its total.
pub fn State.leftover_lines(self) -> List<Text> {
  paths = @tree.keys().sorted()
  unshipped = paths.filter(path => @tree[path] is :folder and not @model.ships_folder(path))
  var lines = List<Text>()
  for path in paths {
    if unshipped.any(folder => path.starts_with("{folder}/")) { continue }
    if unshipped.has(path) {
      count = paths.count(below => below.starts_with("{path}/") and @unowned_files().has(below))
      lines.push("{path}/: {count} {if count == 1 { "file" } else { "files" }}")
    } else if @model.owner(path) is some(name) and not @model.dropped.has(path) {
      if @is_not_placed(path) { lines.push("{path}: not adopted by {name}") }
    } else if @unowned_files().has(path) {
      lines.push(path)
    }
  }

  lines
}

// Equal states have equal keys, whatever order their parts were added in.
pub fn State.key(self) -> Text {
  parts = [
    @tree.map((path, item) => "{path} {item}"),
    @model.bundles.map((name, tree) => "{name} {tree}"),
    @model.copies.map((at, original) => "{at} {original}"),
    @model.lookalikes.keys(),
    @model.created.keys(),
    @model.written.keys(),
    @model.unchecked.map((path, versions) => "{path} {versions}"),
    @model.dropped.map((path, name) => "{path} {name}"),
  ]

  "{parts.map(part => part.sorted())}"
}
