// A plain model of the shared folder, written from NOTES.md. It uses none of the program's code.

pub type Item = folder | file(text: Text, mode: Int) | link(target: Text)
pub type Tree = Map<Text, Item>

pub data Order { incoming: Map<Text, Tree> = Map(), leaving: Text? = none, donor: Text? = none }

pub fn Order.names(self, bundle: Str) -> Bool {
  @incoming.has(bundle) or bundle == @leaving or bundle == @donor
}

pub data Model {
  bundles: Map<Text, Tree> = Map(),  // what each installed bundle ships
  copies: Map<Text, Text> = Map(),   // where each new version was put, and the file that it's for
  lookalikes: Set<Text> = Set(),     // people's files that a bundle's version happened to equal
  created: Set<Text> = Set(),        // the folders that lodge made
}

pub data Outcome { model: Model, tree: Tree }

fn has_file(tree: Tree, path: Str) -> Bool { tree.get(path) is some(item) and item is not :folder }

// The bundle that ships a file at `path`, or whose new version was put there.
fn Model.owner(self, path: Str) -> Text? {
  for name, tree in @bundles {
    if has_file(tree, @copies.get(path) else path) { return name }
  }

  none
}

fn Model.version(self, path: Str) -> Item? {
  @bundles[try @owner(path)][@copies.get(path) else path]
}

fn Model.folder_user(self, path: Str) -> Text? {
  @bundles.keys().first_where(name => @bundles[name].get(path) == :folder)
}

fn Model.is_lodges(self, path: Str, item: Item?) -> Bool {
  if item == :folder { return @created.has(path) }
  item is not none and item == @version(path) and not @lookalikes.has(path)
}

// Returns none if the order has to be refused.
pub fn Model.predict(self, before: Tree, order: Order) -> Outcome? {
  if order.leaving is some(name) and not @bundles.has(name) { return none }

  var next = @without_what_is_given_up(order)
  var tree =
    before.filter((path, item) => not @is_lodges(path, item) or next.owner(path) is not none)
  for name, shipped in order.incoming {
    for path, item in shipped {
      is_clash = if item is :folder {
        has_file(tree, path)
      } else {
        next.folder_user(path) is not none
      }

      if is_clash or next.owner(path) is not none { return none }
    }

    next.bundles[name] = shipped
  }

  // Of lodge's folders, those stay that are still shipped, or have something in them that stays.
  next.created = @created.filter(path => next.folder_user(path) is not none)
  for path, item in before {
    is_needed = next.created.has(path) or tree.any((below, _) => below.starts_with("{path}/"))
    if item is :folder and is_needed { tree[path] = :folder }
  }

  var outcome = Outcome { model: next, tree }
  for _, shipped in order.incoming {
    for path, item in shipped { outcome.place(path, item, self, before) }
  }

  outcome
}

fn Model.without_what_is_given_up(self, order: Order) -> Model {
  var next = copy self
  next.bundles.retain((name, _) => name != order.leaving and not order.incoming.has(name))
  if order.donor is some(donor) and edit next.bundles.get(donor) is some(given) {
    for _, taken in order.incoming {
      given.retain((path, item) => item is :folder or not has_file(taken, path))
      next.copies.retain((path, _) => @owner(path) != donor or not has_file(taken, path))
    }
  }

  next.copies = next.copies.filter((path, _) => next.owner(path) is not none)
  next.lookalikes = @lookalikes.filter(path => next.owner(path) is not none)
  next
}

fn Outcome.place(edit self, path: Str, item: Item, earlier: Model, before: Tree) {
  if not @tree.has(path) {
    @tree[path] = item
    if item is :folder { @model.created.add(path) }
    return
  }

  if item is :folder { return }

  is_known = earlier.version(path) == item and not earlier.copies.has(path)
  if @tree[path] == item or (is_known and earlier.lookalikes.has(path)) {
    @model.lookalikes.add(path)
  }

  is_waiting =
    earlier.copies.any((at, original) => original == path and earlier.is_lodges(at, before.get(at)))
  if @tree[path] == item or (is_known and not is_waiting) { return }

  var at = "{path}.new", number = 1
  while @tree.has(at) or @model.owner(at) is not none or @model.folder_user(at) is not none {
    number += 1
    at = "{path}.new.{number}"
  }

  @tree[at] = item
  @model.copies[at] = path
}
