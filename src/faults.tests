// Runs main through crashes, failing disks, other runs and people who edit at the wrong moment.
import sim
import server/scenarios {
  check_concurrent, main_host, power_loss, read_file, run_command, start_command, write_file,
}
import ./machine { lodge, make_folder, stage, tree }
import ./main

// Between them, these take every kind of step. `x` turns into a folder, and `y` into a file.
table Change | arguments: Str        | starts_installed: Bool {
  install    | "install top -b a v1" | false
  upgrade    | "install top -b a v2" | true
  remove     | "remove top a"        | true
}

fn with_bundles(change: Change, scene: fn()) {
  scenarios.run(main.main, autostart: false, () => {
    make_folder("top/earlier")
    stage("v1", ["earlier/conf=1", "tool=1", "x=1", "y/z/f=1"])
    stage("v2", ["earlier/conf=2", "tool=2", "x/f=2", "y=2"])
    stage("other", ["y/z/g=3"])
    if change.starts_installed { _ = lodge(Change.install.arguments) }
    scene()
  })
}

fn tree_after(change: Change) -> List<Text> {
  match change {
    :install => ["earlier", "earlier/conf=1", "tool=1", "x=1", "y", "y/z", "y/z/f=1"]
    :upgrade => ["earlier", "earlier/conf=2", "tool=2", "x", "x/f=2", "y=2"]
    :remove => ["earlier"]
  }
}

fn has_state_folder() -> Bool { main_host().edit_disk(disk => disk.is_folder("top/.lodge")) }

fn check_faults(change: Change, supports_swaps: Bool) {
  with_bundles(change, () => {
    main_host().edit_disk(disk => { disk.supports_swaps = supports_swaps })
    before = tree()
    exit_code = simulate(() => {
      outcome = run_command(change.arguments)
      if outcome.exit_code != 0 { _ = run_command("recover top") }
      outcome.exit_code
    })

    expect run_command("recover top").exit_code == 0
    power_loss()
    now = tree()
    expect now == tree_after(change) or (now == before and exit_code != 0)

    // The receipts are true if a removal takes away everything, with nothing to explain.
    if now != ["earlier"] {
      expect lodge("remove top a").filter(line => line.starts_with("kept"))
        == ["kept earlier/: lodge didn't create it"]
    }

    _ = lodge("recover top")
    expect tree() == ["earlier"] and not has_state_folder()
  })
}

test "whatever fails, an install is all or nothing" with scenarios { check_faults(:install, true) }
test "whatever fails, an upgrade is all or nothing" with scenarios { check_faults(:upgrade, true) }
test "whatever fails, a removal is all or nothing" with scenarios { check_faults(:remove, true) }
test "the same goes for a disk that can't swap" with scenarios { check_faults(:upgrade, false) }

test "a file that's edited after a crash survives the recovery" with scenarios {
  change = each(Change.install, :upgrade, :remove)
  with_bundles(change, () => {
    _ = simulate(() => run_command(change.arguments))
    write_file("top/tool", "mine")
    _ = run_command(change.arguments)
    expect read_file("top/tool") == "mine"
    _ = run_command("remove top a")
    expect tree() == ["earlier", "tool=mine"]
  })
}

const max_file_operations = 600

test "a file that's saved at any moment of a change stays where it was saved" with scenarios {
  change = each(Change.install, :upgrade, :remove)
  operation = each(1..=max_file_operations)
  with_bundles(change, () => {
    (_, saved) = sim.pause_at_file_operation(
      operation,
      1m,
      () => run_command(change.arguments),
      _ => { write_file("top/earlier/conf", "mine") },
    )

    if operation == max_file_operations { expect saved is none }  // So none was left out.
    if saved is not none { expect read_file("top/earlier/conf") == "mine" }
  })
}

test "Ctrl-C at any moment leaves a whole version, even before a recovery" with scenarios {
  delay = each(0..150) * 4ms
  with_bundles(:upgrade, () => {
    before = tree()
    process = start_command(Change.upgrade.arguments)
    scenarios.wait(delay)
    if process.exit_code() is none { process.signal(:int) }
    expect process.wait_for_exit(1m) is not none
    expect tree() == before or tree() == tree_after(:upgrade)
  })
}

test "two commands at once act as if one ran after the other" with scenarios {
  set_time_limit(120s)
  (first, second) = each(
    ("install top -b a v2", "remove top a"),
    ("remove top a", "install top -b b other"),
    ("install top -b b other", "install top -b c other"),
    ("install top -b a v2", "recover top"),
    ("install top -b a v2", "show top a"),
  )

  scenarios.run(main.main, autostart: false, () => {
    make_folder("top")
    stage("v1", ["bin/tool=1"])
    stage("v2", ["bin/tool=2"])
    stage("other", ["bin/other=3"])
    _ = lodge("install top -b a v1")
    check_concurrent(first, second)
  })
}
