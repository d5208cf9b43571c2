// Runs main for several people who share `top`, and can't read each other's private files.
import file_details
import io
import server/scenarios { CommandResult, main_host, read_file, run_command, write_file }
import ./machine { lodge, make_folder, stage, tree }
import ./main

type Person = ann | bob | cy

// The simulated disk doesn't enforce other users' modes. So a file's group says who wrote it, and a
// private one has no permissions at all during anyone else's turn.
fn Person.run(self, arguments: Str) -> List<Text> {
  main_host().edit_disk(disk => { disk.group = Int(self) })
  change_others_modes(self, from: 0o600, to: 0)
  lines = lodge(arguments)
  change_others_modes(self, from: 0, to: 0o600)
  lines
}

fn change_others_modes(person: Person, from: Int, to: Int) {
  main_host().run_function(() => {
    top = io.Folder.open_to_edit("top")
    for entry in top.walk(path => path != ".lodge") {
      found = file_details.metadata_in(top, entry.name) else continue
      if found.group != Int(person) and found.mode == from {
        file_details.set_metadata(top, entry.name, mode: to)
      }
    }
  })
}

// Stages v1, v2 and v3, which have a private file at `path`, and v0, which has nothing.
fn with_key(path: Str, scene: fn()) {
  scenarios.run(main.main, autostart: false, () => {
    for folder in ["top", "v0"] { make_folder(folder) }
    for version in 1..=3 {
      stage("v{version}", ["{path}={version}"])
      main_host().run_function(() => {
        file_details.set_metadata(io.Folder.open_to_edit("."), "v{version}/{path}", mode: 0o600)
      })
    }

    scene()
  })
}

// Ann installs version 1, and Bob installs each later one up to `last`.
fn after_bobs_upgrades(last: Int, scene: fn()) {
  with_key("key", () => {
    _ = Person.ann.run("install top -b k v1")
    for version in 2..=last {
      expect Person.bob.run("install top -b k v{version}")
        .has("kept key: lodge can't read it, so the new version is key.new")
    }

    scene()
  })
}

test "my private file is still as installed after a teammate's upgrades" with scenarios {
  last = each(2, 3)
  after_bobs_upgrades(last, () => {
    expect Person.ann.run("show top k").has("key: as installed")
    expect Person.ann.run("remove top k --dry-run").has("removed key")
    expect Person.ann.run("install top -b k v{last}").has("replaced key")
    expect read_file("top/key") == "{last}"
  })
}

test "accepting a new version of it saves no old one" with scenarios {
  after_bobs_upgrades(2, () => {
    expect lodge("accept top key") == ["accepted key"]  // This user can read both files.
    expect tree() == ["key=2"]
  })
}

test "if I really edited it, it's spared" with scenarios {
  after_bobs_upgrades(2, () => {
    write_file("top/key", "mine")
    expect lodge("show top k").has("key: edited")
    expect lodge("install top -b k v2")
      == ["kept key: it has been edited, so the new version is key.new", "k: up to date"]
    _ = lodge("remove top k")
    expect tree() == ["key=mine"]
  })
}

test "a copy that I moved over my own file is still as installed too" with scenarios {
  with_key("key", () => {
    write_file("top/key", "mine")
    _ = Person.ann.run("install top -b k v1")
    main_host().run_function(() => io.rename("top/key.new", "top/key"))
    _ = Person.bob.run("install top -b k v2")
    expect Person.bob.run("adopt top -b k v2").has("k: up to date")
    expect Person.ann.run("leftovers top") == ["total: 0 files"]
    expect Person.ann.run("install top -b k v2").has("replaced key")
  })
}

type Version = Int where 0 <= it <= 3

test "whoever installs whichever versions, a file that nobody edited is upgraded and removed" (
  turns: List<(Person, Version)>,
  last: Version,
  is_removed: Bool,
  is_nested: Bool,
) with scenarios {
  set_time_limit(120s)
  path = if is_nested { "etc/key" } else { "key" }
  with_key(path, () => {
    _ = Person.ann.run("install top -b k v1")
    for (person, version) in turns {
      _ = person.run("install top -b k v{version}")
      expect lodge("show top k").has("{path}: as installed") or read_file("top/{path}") is none
    }

    // This user can read everything.
    _ = lodge(if is_removed { "remove top k" } else { "install top -b k v{last}" })
    expected: List<Text> = if is_removed or last == 0 { [] } else { ["{path}={last}"] }
    expect tree().filter(entry => entry != "etc") == expected
  })
}

test "my private file still goes if a teammate's upgrade drops it" with scenarios {
  path = each("key", "etc/keys/key")
  with_key(path, () => {
    _ = Person.ann.run("install top -b k v1")
    expect Person.bob.run("install top -b k v0").has("kept {path}: lodge can't read it")
    expect Person.bob.run("install top -b k v0")
      == ["kept {path}: lodge can't read it", "k: up to date"]
    expect Person.bob.run("list top") == ["k: 0 files"]
    expect Person.bob.run("adopt top -b k v0") == ["k: up to date"]
    expect Person.ann.run("show top k") == ["{path}: as installed"]
    expect Person.ann.run(each("install top -b k v0", "remove top k")).has("removed {path}")
  })
}

test "so does a teammate's copy that I couldn't clear away" with scenarios {
  after_bobs_upgrades(2, () => {
    expect Person.ann.run("install top -b k v2")
      == ["replaced key", "kept key.new: lodge can't read it", "k: upgraded"]
    expect Person.bob.run("install top -b k v2")
      == ["removed key.new", "kept key: lodge can't read it", "k: upgraded"]
  })
}

test "my copy is still waiting after a teammate installs the same version" with scenarios {
  with_key("key", () => {
    _ = Person.ann.run("install top -b k v1")
    write_file("top/key", "mine")
    _ = Person.ann.run("install top -b k v2")
    expect Person.bob.run("install top -b k v2").has("k: up to date")
    expect Person.ann.run("accept top key") == ["accepted key, and yours is key.old"]
  })
}

// Linux's number for a container's overlay. There each file is synced by itself, however few.
const overlay = 0x794c7630

// Keeps lodge from whatever is at `path`, as if it were a teammate's.
fn deny(path: Str) {
  main_host().edit_disk(disk => {
    disk.file_system = overlay
    disk.denied = [path]
  })
}

test "a teammate's private file in .lodge doesn't stop my changes" with scenarios {
  with_key("key", () => {
    write_file("top/.lodge/notes", "mine")
    deny("top/.lodge/notes")
    expect lodge("install top -b k v1") == ["added key", "k: installed"]
    expect lodge("remove top k") == ["removed key", "k: removed"]
    expect read_file("top/.lodge/notes") == "mine"
  })
}

// The files in .lodge that aren't lodge's.
fn extras() -> List<Text> {
  main_host().edit_disk(disk => {
    disk.files.filter((path, text) => path.contains(".lodge/") and text == "mine".bytes).keys()
  })
}

// Runs `command` where a new version is waiting, after `add_extras`. Returns all that it did.
fn outcome_of(command: Str, add_extras: fn()) -> (CommandResult, List<Text>) {
  var outcome: (CommandResult, List<Text>)? = none
  with_key("key", () => {
    stage("top", ["key=mine", "tool=1"])
    stage("tool", ["tool=1"])
    _ = lodge("install top -b k v1")
    add_extras()
    before = extras()
    printed = run_command(command)
    expect extras() == before
    main_host().edit_disk(disk => {
      disk.denied = []
      disk.ignores_modes = true
    })

    outcome = (printed, tree())
  })

  outcome else panic("the scene has run")
}

const quiet_commands: List<Text> = [
  "list top",
  "show top k",
  "leftovers top",
  "recover top",
  "install top -b k v1",
]

const changing_commands: List<Text> = [
  "install top -b k v2",
  "install top -b k v2 --dry-run",
  "adopt top -b t tool",
  "accept top key",
  "remove top k",
]

test "no command takes any notice of what it doesn't need in .lodge" with scenarios {
  command = each(quiet_commands + changing_commands)
  (path, hidden) = each(
    ("notes", "notes"),
    ("rescued/1", "rescued/1"),
    ("rescued/1", "rescued"),
    ("attic/old/notes", "attic/old"),
  )

  expect outcome_of(command, () => {}) == outcome_of(command, () => {
    write_file("top/.lodge/{path}", "mine")
    deny("top/.lodge/{hidden}")
  })
}

test "only a change needs the name of the work folder, even if that's closed" with scenarios {
  command = each(quiet_commands + changing_commands)
  expect outcome_of(command, () => make_folder("top/.lodge/work")) == outcome_of(command, () => {
    make_folder("top/.lodge/work")
    main_host().run_function(() => file_details.chmod("top/.lodge/work", 0))
  })
}
