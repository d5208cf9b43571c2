// Runs main through crashes, failing disks, other runs and people who edit at the wrong moment.
import file_details
import io
import sim
import server/scenarios {
  CommandResult, check_concurrent, main_host, power_loss, read_file, remove_file, run_command,
  start_command, write_file,
}
import ./machine { lodge, make_folder, stage, tree, whole_tree }
import ./main
import ./names

// Between them, these take every kind of step. `x` turns into a folder, and `y` into a file.
table Change | arguments: Str        | starts_installed: Bool {
  install    | "install top -b a v1" | false
  upgrade    | "install top -b a v2" | true
  remove     | "remove top a"        | true
}

table DiskKind | supports_swaps: Bool | supports_new_renames: Bool {
  ordinary     | true                 | true
  no_swaps     | false                | true
  like_nfs     | false                | false
}

fn use_disk(kind: DiskKind) {
  main_host().edit_disk(disk => {
    disk.supports_swaps = kind.supports_swaps
    disk.supports_new_renames = kind.supports_new_renames
  })
}

fn with_bundles(change: Change, scene: fn()) {
  scenarios.run(main.main, autostart: false, () => {
    make_folder("top/earlier")
    stage("v1", ["earlier/conf=1", "tool=1", "x=1", "y/z/f=1"])
    stage("v2", ["earlier/conf=2", "tool=2", "x/f=2", "y=2"])
    stage("other", ["y/z/g=3"])
    if change.starts_installed { _ = lodge(Change.install.arguments) }
    scene()
  })
}

fn tree_after(change: Change) -> List<Text> {
  match change {
    :install => ["earlier", "earlier/conf=1", "tool=1", "x=1", "y", "y/z", "y/z/f=1"]
    :upgrade => ["earlier", "earlier/conf=2", "tool=2", "x", "x/f=2", "y=2"]
    :remove => ["earlier"]
  }
}

fn has_state_folder() -> Bool { main_host().edit_disk(disk => disk.is_folder("top/.lodge")) }

fn check_faults(change: Change, kind: DiskKind) {
  with_bundles(change, () => {
    use_disk(kind)
    before = tree()
    exit_code = simulate(() => {
      outcome = run_command(change.arguments)
      if outcome.exit_code != 0 { _ = run_command("recover top") }
      outcome.exit_code
    })

    expect run_command("recover top").exit_code == 0
    power_loss()
    now = tree()
    expect now == tree_after(change) or (now == before and exit_code != 0)

    // The receipts are true if a removal takes away everything, with nothing to explain.
    if now != ["earlier"] {
      expect lodge("remove top a").filter(line => line.starts_with("kept"))
        == ["kept earlier/: lodge didn't create it"]
    }

    _ = lodge("recover top")
    expect tree() == ["earlier"] and not has_state_folder()
  })
}

test "whatever fails, an install is all or nothing" with scenarios {
  set_time_limit(120s)
  check_faults(:install, :ordinary)
}

test "whatever fails, an upgrade is all or nothing" with scenarios {
  set_time_limit(120s)
  check_faults(:upgrade, :ordinary)
}

test "whatever fails, a removal is all or nothing" with scenarios {
  set_time_limit(120s)
  check_faults(:remove, :ordinary)
}

test "the same goes for a disk that can't swap" with scenarios {
  set_time_limit(120s)
  check_faults(:upgrade, :no_swaps)
}

test "the same goes for a disk like NFS" with scenarios {
  set_time_limit(120s)
  check_faults(:upgrade, :like_nfs)
}

test "whatever fails, a .lodge that was there before stays" with scenarios {
  with_bundles(:install, () => {
    make_folder("top/.lodge")
    stage("small", ["tool=1"])
    simulate(() => {
      for command in ["install top -b a small", "remove top a"] { _ = run_command(command) }
    })

    expect run_command("recover top").exit_code == 0
    if tree() != ["earlier"] { _ = lodge("remove top a") }
    expect whole_tree() == [".lodge", "earlier"]
  })
}

test "a file that's edited after a crash survives the recovery" with scenarios {
  set_time_limit(120s)
  change = each(Change.install, :upgrade, :remove)
  with_bundles(change, () => {
    _ = simulate(() => run_command(change.arguments))
    write_file("top/tool", "mine")
    _ = run_command(change.arguments)
    expect read_file("top/tool") == "mine"
    _ = run_command("remove top a")
    expect tree() == ["earlier", "tool=mine"]
  })
}

test "whatever fails, an adoption changes no file, and is for all its bundles or none"
    with scenarios {
  set_time_limit(120s)
  with_bundles(:install, () => {
    stage("top", ["tool=1", "x=mine", "y/z/g=3"])
    if each(false, true) { _ = lodge("install top -b b other") }
    files = tree()
    exit_code = simulate(() => run_command("adopt top -b a v1 -b b other").exit_code)

    expect run_command("recover top").exit_code == 0
    power_loss()
    expect tree() == files
    again = lodge("adopt top -b a v1 -b b other").last_items(2)
    expect again == ["a: up to date", "b: up to date"]
      or (again == ["a: adopted", "b: adopted"] and exit_code != 0)

    _ = lodge("remove top a b")
    expect tree() == ["earlier", "x=mine", "y", "y/z"] and not has_state_folder()
  })
}

const max_file_operations = 600

test "a file that's saved at any moment of a change stays where it was saved" with scenarios {
  change = each(Change.install, :upgrade, :remove)
  operation = each(1..=max_file_operations)
  with_bundles(change, () => {
    (_, saved) = sim.pause_at_file_operation(
      operation,
      1m,
      () => run_command(change.arguments),
      _ => { write_file("top/earlier/conf", "mine") },
    )

    if operation == max_file_operations { expect saved is none }  // So none was left out.
    if saved is not none { expect read_file("top/earlier/conf") == "mine" }
  })
}

// Every path that a step moves, and a new file in each folder that one does. The deepest are first.
const touched: List<Text> = [
  "y/z/mine", "y/z/f", "x/mine", "x/f", "y/z", "y", "x", "tool", "earlier/conf",
]

type Touch = write_in_place | save_by_rename | delete | rewrite_unchanged

// Returns the paths that now hold someone's work. It skips those that a folder rules out.
fn touch_everything(touch: Touch) -> List<Text> {
  main_host().run_function(() => {
    top = io.Folder.open_to_edit("top")
    var saved = List<Text>()
    for path in touched {
      if top.stat(names.parent(path))?.kind != :folder or top.stat(path)?.kind == :folder {
        continue
      }

      match touch {
        :write_in_place => top.open_to_write(path).write_at(0, "mine {path}")
        :save_by_rename => top.save(path, "mine {path}")
        :delete => top.remove(path)
        :rewrite_unchanged => if top.exists(path) {
          top.open_to_write(path).write_at(0, top.read(path))
        }
      }

      if touch is :write_in_place | :save_by_rename { saved.push(path) }
    }

    saved
  })
}

// Runs the command afresh for each of its file operations, with a touch just before that one.
fn touch_at_each_moment(
  change: Change,
  touch: Touch,
  set_up: fn() -> Text,
  check: fn(CommandResult, [Text]),
) {
  var operation = 1, is_past_the_end = false
  while not is_past_the_end {
    with_bundles(change, () => {
      arguments = set_up()
      (outcome, saved) = sim.pause_at_file_operation(
        operation,
        1m,
        () => run_command(arguments),
        _ => touch_everything(touch),
      )

      if saved is some(paths) { check(outcome, paths) } else { is_past_the_end = true }
    })

    operation += 1
  }
}

test "no move overwrites a file that's saved at any moment, on any disk" with scenarios {
  set_time_limit(120s)
  (change, kind) = (each(Change.all), each(DiskKind.all))
  touch_at_each_moment(
    change,
    each(Touch.write_in_place, :save_by_rename, :delete),
    () => {
      use_disk(kind)
      change.arguments
    },
    (outcome, saved) => {
      for path in saved { expect read_file("top/{path}") == "mine {path}" }
      expect outcome.exit_code is 0 | 1
    },
  )
}

test "a file that's written again unchanged, at any moment, isn't taken for edited" with scenarios {
  set_time_limit(120s)
  touch_at_each_moment(
    :upgrade,
    :rewrite_unchanged,
    () => Change.upgrade.arguments,
    (outcome, _) => {
      expect outcome.exit_code is 0 | 1
      expect tree() == tree_after(if outcome.exit_code == 0 { :upgrade } else { :install })
    },
  )
}

// The edits that were set aside because they came in the instant of a move.
fn rescued_texts() -> List<Text> {
  main_host().edit_disk(disk => {
    rescued = disk.files.filter((path, _) => path.starts_with("top/.lodge/rescued/"))
    rescued.map((_, bytes) => bytes.utf8_lossy())
  })
}

// Returns the option for a bundle whose step isn't permitted, so that all the others are taken and
// then undone.
fn forbidden_last_step() -> Text {
  stage("last", ["locked/f=1"])
  make_folder("top/locked")
  main_host().run_function(() => file_details.chmod("top/locked", 0o555))
  "-b b last"
}

test "an undo loses no file that's saved at any moment of it" with scenarios {
  set_time_limit(120s)
  kind = each(DiskKind.all)
  touch_at_each_moment(
    :upgrade,
    each(Touch.write_in_place, :save_by_rename),
    () => {
      use_disk(kind)
      "{Change.upgrade.arguments} {forbidden_last_step()}"
    },
    (outcome, saved) => {
      recovery = run_command("recover top")
      expect outcome.exit_code is 1 | 3 and recovery.exit_code == 0
      for path in saved {
        if read_file("top/{path}") == "mine {path}" { continue }
        expect rescued_texts().has("mine {path}")
        expect "{outcome.stderr}{recovery.stderr}".contains("That edit is now in .lodge/rescued/")
      }
    },
  )
}

test "a signal at any moment leaves a whole version, even before a recovery" with scenarios {
  delay = each(0..150) * 4ms
  with_bundles(:upgrade, () => {
    before = tree()
    process = start_command(Change.upgrade.arguments)
    scenarios.wait(delay)
    if process.exit_code() is none { process.signal(each(:int, :term, :hup)) }
    expect process.wait_for_exit(1m) is not none
    expect tree() == before or tree() == tree_after(:upgrade)
  })
}

test "two commands at once act as if one ran after the other" with scenarios {
  set_time_limit(120s)
  (first, second) = each(
    ("install top -b a v2", "remove top a"),
    ("remove top a", "install top -b b other"),
    ("install top -b b other", "install top -b c other"),
    ("install top -b a v2", "recover top"),
    ("install top -b a v2", "show top a"),
  )

  scenarios.run(main.main, autostart: false, () => {
    make_folder("top")
    stage("v1", ["bin/tool=1"])
    stage("v2", ["bin/tool=2"])
    stage("other", ["bin/other=3"])
    _ = lodge("install top -b a v1")
    check_concurrent(first, second)
  })
}

test "so do an adoption and another command" with scenarios {
  set_time_limit(120s)
  other = each("adopt top -b b v1", "install top -b a v2", "list top", "leftovers top")
  scenarios.run(main.main, autostart: false, () => {
    for folder in ["top", "v1"] { stage(folder, ["bin/tool=1"]) }
    stage("v2", ["bin/tool=2"])
    check_concurrent("adopt top -b a v1", other)
  })
}

// Runs a command while a program keeps writing to earlier/conf, which holds `text` of the number of
// writes so far. Returns the exit code and the report.
fn run_beside_writer(arguments: Str, text: fn(Int) -> Text) -> (Int, Text) {
  process = start_command(arguments)
  var writes = 0
  loop {
    main_host().edit_disk(disk => disk.write_file("top/earlier/conf", text(writes)))
    writes += 1
    if process.wait_for_exit(20us) is some(exit_code) { return (exit_code, process.stdout()) }
  }
}

fn log_after(writes: Int) -> Text { "mine{"+".repeat(writes % 997)}" }

test "a log that keeps changing doesn't hold up its bundle's upgrade" with scenarios {
  with_bundles(:upgrade, () => {
    expect run_beside_writer(Change.upgrade.arguments, log_after).0 == 0
    expect read_file("top/tool") == "2" and read_file("top/earlier/conf.new") == "2"
  })
}

test "every command treats someone's busy file just as it does a quiet one" with scenarios {
  (change, arguments) = each<(Change, Text)>(
    (:install, Change.install.arguments),
    (:upgrade, Change.install.arguments),
    (:upgrade, Change.upgrade.arguments),
    (:upgrade, "{Change.upgrade.arguments} --dry-run"),
    (:upgrade, "install top -b b v1 --take-from a"),
    (:upgrade, "show top a"),
    (:upgrade, "leftovers top"),
    (:remove, Change.remove.arguments),
  )

  var outcomes = List<(Text, List<Text>)>()
  for is_busy in [false, true] {
    with_bundles(change, () => {
      (exit_code, report) =
        run_beside_writer(arguments, writes => log_after(if is_busy { writes } else { 0 }))
      expect exit_code == 0
      write_file("top/earlier/conf", "mine")
      outcomes.push((report, tree()))
    })
  }

  expect outcomes[0] == outcomes[1]
}

test "what's deleted at any moment doesn't stop leftovers" with scenarios {
  var operation = 1, is_past_the_end = false
  while not is_past_the_end {
    with_bundles(:install, () => {
      stage("top", ["earlier/conf=mine", "old/a/f=1", "stray=1"])
      _ = lodge(Change.install.arguments)
      (outcome, deleted) = sim.pause_at_file_operation(
        operation,
        1m,
        () => run_command("leftovers top"),
        _ => main_host().run_function(() => {
          io.remove_tree("top/earlier")
          io.remove_tree("top/old")
        }),
      )

      is_past_the_end = deleted is none
      expect outcome.exit_code == 0 and outcome.stdout.lines().has("stray")
    })

    operation += 1
  }
}

test "a log that keeps changing doesn't hold up an adoption" with scenarios {
  with_bundles(:install, () => {
    write_file("top/tool", "1")
    (exit_code, report) = run_beside_writer("adopt top -b a v1", log_after)
    expect exit_code == 0 and report.starts_with("kept earlier/conf: it differs\nadopted tool\n")
  })
}

test "a file that gets shorter at any moment doesn't fail a change" with scenarios {
  var operation = 1, is_past_the_end = false
  while not is_past_the_end {
    with_bundles(:remove, () => {
      (outcome, emptied) = sim.pause_at_file_operation(
        operation,
        1m,
        () => run_command(Change.remove.arguments),
        _ => { write_file("top/tool", "") },
      )

      is_past_the_end = emptied is none
      expect outcome.exit_code is 0 | 1 and (is_past_the_end or read_file("top/tool") == "")
    })

    operation += 1
  }
}

test "a file that keeps being written unchanged isn't taken for edited" with scenarios {
  with_bundles(:upgrade, () => {
    expect run_beside_writer(Change.install.arguments, _ => "1") == (0, "a: up to date\n")
  })
}

test "Ctrl-C doesn't stop the undo of an upgrade that failed" with scenarios {
  with_bundles(:upgrade, () => {
    arguments = "{Change.upgrade.arguments} {forbidden_last_step()}"
    before = tree()
    process = start_command(arguments)
    while read_file("top/tool") != "2" { scenarios.wait(1ms) }
    while process.wait_for_exit(1ms) is none { process.signal(:int) }
    expect tree() == before
  })
}

test "no change that fails is left halfway, whenever signals start to arrive" with scenarios {
  set_time_limit(120s)
  change = each(Change.all)
  var delay = 0ms, is_past_the_end = false
  while not is_past_the_end {
    with_bundles(change, () => {
      // Each change moves `tool` or `x` before it comes to this folder.
      stage("v1", ["z/f=1"])
      stage("v2", ["z/f=2"])
      make_folder("top/z")
      if change.starts_installed { _ = lodge(Change.install.arguments) }
      main_host().run_function(() => file_details.chmod("top/z", 0o555))

      before = tree()
      process = start_command(change.arguments)
      is_past_the_end = process.wait_for_exit(delay) is not none
      while process.wait_for_exit(1ms) is none { process.signal(:term) }
      expect process.exit_code() is some(3 | 143)

      // A signal before the first move can leave lodge's own mark, for the next run to clear.
      expect tree().filter(entry => entry != "{names.state_mark}=") == before
    })

    delay += 4ms
  }
}

test "an edit that reaches a file wherever it is, at any moment, is never kept in silence"
    with scenarios {
  set_time_limit(120s)
  change = each(Change.upgrade, :remove)
  var operation = 1, is_past_the_end = false
  while not is_past_the_end {
    with_bundles(change, () => {
      // A second name reaches the file even in its slot, as another user's open file does.
      main_host().run_function(() => file_details.make_hard_link("top/tool", "alias"))
      (outcome, edited) = sim.pause_at_file_operation(
        operation,
        1m,
        () => run_command(change.arguments),
        _ => main_host().run_function(() => file_details.append("alias", " and mine", 0o644)),
      )

      is_past_the_end = edited is none
      is_kept = whole_tree().any(entry => entry.ends_with("=1 and mine"))
      is_explained = outcome.stdout.contains("kept tool: it has been edited")
        or outcome.stderr.contains("lodge: tool has just changed")
        or outcome.stderr.contains("lodge: tool was edited as it was being moved")
      expect is_kept == is_explained
    })

    operation += 1
  }
}

const accept_all = "accept top earlier/conf tool x y/z/f"

// New versions are waiting for my file, for one of mine that equals its new version, for one that's
// missing and for one that's as installed.
fn wait_for_acceptance(kind: DiskKind) {
  stage("top", ["earlier/conf=before", "tool=1", "x=before", "y/z/f=before"])
  main_host().run_function(() => file_details.chmod("top/tool", 0o200))
  _ = lodge(Change.install.arguments)
  main_host().run_function(() => file_details.chmod("top/tool", 0o644))
  remove_file("top/x")
  write_file("top/y/z/f", "1")
  use_disk(kind)
}

const tree_accepted: List<Text> = [
  "earlier", "earlier/conf=1", "earlier/conf.old=before", "tool=1", "tool.old=1", "x=1", "y", "y/z",
  "y/z/f=1",
]

// Tells my two files from any copies of them.
fn identify_mine(suffix: Str) -> List<Int?> {
  main_host().run_function(() => {
    top = io.Folder.open_to_read("top")
    ["earlier/conf", "tool"].map(path => top.stat("{path}{suffix}")?.inode)
  })
}

fn check_acceptance_faults(kind: DiskKind) {
  with_bundles(:install, () => {
    wait_for_acceptance(kind)
    (before, mine) = (tree(), identify_mine(""))
    exit_code = simulate(() => {
      outcome = run_command(accept_all)
      if outcome.exit_code != 0 { _ = run_command("recover top") }
      outcome.exit_code
    })

    expect run_command("recover top").exit_code == 0
    power_loss()
    if tree() == before {
      expect exit_code != 0 and identify_mine("") == mine
      _ = lodge(accept_all)
    }

    expect tree() == tree_accepted and identify_mine(".old") == mine
    expect lodge(Change.install.arguments) == ["a: up to date"]
  })
}

test "whatever fails, an acceptance is for all its paths or none, and keeps my very files"
    with scenarios {
  set_time_limit(120s)
  check_acceptance_faults(:ordinary)
}

test "so is an acceptance on a disk like NFS" with scenarios {
  set_time_limit(120s)
  check_acceptance_faults(:like_nfs)
}

fn has_text(text: Str) -> Bool { whole_tree().any(entry => entry.ends_with("={text}")) }

test "what's saved after an acceptance has crashed survives the recovery, and so does my file"
    with scenarios {
  set_time_limit(120s)
  with_bundles(:install, () => {
    wait_for_acceptance(:ordinary)
    _ = simulate(() => run_command("accept top earlier/conf"))
    path = "top/earlier/conf{each("", ".new", ".old")}"
    is_overwritten = read_file(path) == "before"
    write_file(path, "later")
    expect run_command("recover top").exit_code == 0
    expect read_file(path) == "later" and (is_overwritten or has_text("before"))
  })
}

// Kills an acceptance that has made all its moves.
fn kill_before_commit() {
  process = start_command("accept top earlier/conf")
  while read_file("top/earlier/conf.old") is none { scenarios.wait(1ms) }
  process.signal(:kill)
  expect process.wait_for_exit(1m) is not none and read_file("top/.lodge/receipts.new") is not none
}

test "no moment of an acceptance or its undo loses my file, or one that's saved then"
    with scenarios {
  set_time_limit(120s)
  (kind, is_undone) = (each(DiskKind.ordinary, :like_nfs), each(false, true))
  path = "top/earlier/conf{each("", ".new", ".old")}"
  var operation = 1, is_past_the_end = false
  while not is_past_the_end {
    with_bundles(:install, () => {
      stage("top", ["earlier/conf=before"])
      stage("small", ["earlier/conf=1"])
      _ = lodge("install top -b a small")
      use_disk(kind)
      if is_undone { kill_before_commit() }
      (outcome, is_overwritten) = sim.pause_at_file_operation(
        operation,
        1m,
        () => run_command(if is_undone { "recover top" } else { "accept top earlier/conf" }),
        _ => {
          had = read_file(path)
          write_file(path, "later")
          had == "before"
        },
      )

      is_past_the_end = is_overwritten is none

      // Without a swap, any undo stops if its path is saved between two moves. The next finishes.
      is_stopped =
        is_undone and kind is :like_nfs and outcome.stderr.ends_with("conf: it already exists\n")
      expect if is_stopped { outcome.exit_code == 3 } else { outcome.exit_code is 0 | 1 }
      expect run_command("recover top").exit_code == 0
      if is_overwritten is some(was) { expect has_text("later") and (was or has_text("before")) }
    })

    operation += 1
  }
}

test "an acceptance and another command take turns" with scenarios {
  set_time_limit(120s)
  other = each("accept top tool", "install top -b a v2", "remove top a", "show top a")
  scenarios.run(main.main, autostart: false, () => {
    for (folder, text) in [("top", "mine"), ("v1", "1"), ("v2", "2")] {
      stage(folder, ["tool={text}"])
    }

    _ = lodge("install top -b a v1")
    check_concurrent("accept top tool", other)
  })
}

test "a log that keeps changing isn't accepted" with scenarios {
  with_bundles(:install, () => {
    wait_for_acceptance(:ordinary)
    expect run_beside_writer(accept_all, log_after) == (1, "")
    expect read_file("top/x.new") == "1" and read_file("top/earlier/conf.old") is none
  })
}
