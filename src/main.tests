// These tests run the real main on a simulated machine.
import file_details
import server/scenarios {
  CommandResult, main_host, read_file, remove_file, run_command, start_command, write_file,
}
import ./machine { lodge, make_folder, stage, tree, whole_tree }

fn with_tool(scene: fn()) {
  scenarios.run(main, autostart: false, () => {
    make_folder("top")
    stage("v1", ["bin/tool=1", "etc/conf=1", "doc/old=1"])
    stage("v2", ["bin/tool=2", "etc/conf=2", "lib/new=2"])
    scene()
  })
}

fn refusal(message: Str) -> CommandResult {
  CommandResult { exit_code: 1, stderr: "lodge: {message}\n" }
}

test "a bundle is installed, upgraded and removed around an edited file" with scenarios {
  with_tool(() => {
    make_folder("top/bin")
    expect lodge("install top -b a v1") == [
      "added doc/", "added etc/", "added bin/tool", "added doc/old", "added etc/conf",
      "a: installed",
    ]

    write_file("top/etc/conf", "mine")
    expect lodge("install top -b a v2") == [
      "removed doc/old",
      "removed doc/",
      "added lib/",
      "replaced bin/tool",
      "added etc/conf.new",
      "added lib/new",
      "kept etc/conf: it has been edited, so the new version is etc/conf.new",
      "a: upgraded",
    ]
    expect tree()
      == ["bin", "bin/tool=2", "etc", "etc/conf=mine", "etc/conf.new=2", "lib", "lib/new=2"]

    expect lodge("remove top a") == [
      "removed bin/tool",
      "removed etc/conf.new",
      "removed lib/new",
      "removed lib/",
      "kept etc/conf: it has been edited",
      "kept etc/: it still holds conf",
      "kept bin/: lodge didn't create it",
      "a: removed",
    ]
    expect tree() == ["bin", "etc", "etc/conf=mine"]
    expect read_file("top/.lodge/receipts.json") is none
  })
}

test "a file passes between bundles that are upgraded together" with scenarios {
  with_tool(() => {
    stage("rest", ["etc/conf=1", "doc/old=1"])
    stage("tool", ["bin/tool=1"])
    _ = lodge("install top -b a v1")
    expect run_command("install top -b b tool")
      == refusal("b can't have bin/tool, which belongs to a")
    expect lodge("install top -b b tool -b a rest")
      == ["passed bin/tool from a to b", "kept bin/: b uses it", "b: installed", "a: upgraded"]
    _ = lodge("remove top a")
    expect tree() == ["bin", "bin/tool=1"]
  })
}

test "a bundle takes over another's files, along with a waiting version" with scenarios {
  with_tool(() => {
    stage("fork", ["bin/tool=3", "etc/conf=3"])
    _ = lodge("install top -b a v1")
    write_file("top/etc/conf", "mine")
    _ = lodge("install top -b a v2")
    expect run_command("install top -b b fork --take-from typo") == refusal("typo isn't installed")
    expect lodge("install top -b b fork --take-from a") == [
      "replaced bin/tool",
      "replaced etc/conf.new",
      "passed bin/tool from a to b",
      "passed etc/conf from a to b",
      "passed etc/conf.new from a to b",
      "kept etc/conf: it has been edited, so the new version is etc/conf.new",
      "b: installed",
    ]

    expect run_command("install top -b a v2")
      == refusal("a can't have bin/tool, which belongs to b")
    expect read_file("top/lib/new") == "2"
    _ = lodge("remove top a")
    expect tree() == ["bin", "bin/tool=3", "etc", "etc/conf=mine", "etc/conf.new=3"]
  })
}

test "list and show say what's installed, and how it stands" with scenarios {
  with_tool(() => {
    expect lodge("list top").is_empty()
    stage("top", ["lib/new=mine"])
    stage("b", ["bin/b=1"])
    _ = lodge("install top -b b b -b a v2")
    write_file("top/etc/conf", "mine")
    remove_file("top/bin/b")

    expect lodge("list top") == ["a: 3 files", "b: 1 file"]
    expect lodge("show top b") == ["bin/: created for b", "bin/b: missing"]
    expect lodge("show top a") == [
      "bin/: created for b",
      "bin/tool: as installed",
      "etc/: created for a",
      "etc/conf: edited",
      "lib/: not created by lodge",
      "lib/new.new: the new version of lib/new",
      "lib/new: not put there by lodge",
    ]
    expect run_command("show top c") == refusal("c isn't installed")

    main_host().run_function(() => io.remove_tree("top/bin"))
    expect lodge("show top b") == ["bin/: missing", "bin/b: missing"]
  })
}

// Runs a change after a dry run of it, which has to give the same report.
fn preview_and_run(command: Str) -> List<Text> {
  before = (tree(), read_file("top/.lodge/receipts.json"))
  preview = lodge("{command} --dry-run")
  expect (tree(), read_file("top/.lodge/receipts.json")) == before
  report = lodge(command)
  expect preview == report + ["This was a dry run, so nothing has changed."]
  report
}

test "a dry run prints the real run's report, and changes nothing" with scenarios {
  with_tool(() => {
    for command in ["install top -b a v1", "install top -b a v2", "remove top a"] {
      _ = preview_and_run(command)
    }
  })
}

test "a dry run is refused if someone has the name of the work folder" with scenarios {
  with_tool(() => {
    make_folder("top/.lodge/work")
    expect run_command("install top -b a v1 --dry-run")
      == refusal("lodge needs the name .lodge/work, so move what's there somewhere else")
  })
}

test "a dry run ends as the real run does, whatever is in the way" with scenarios {
  path = each("lib", "etc/conf.new", ".lodge/work", ".lodge/receipts.new", ".lodge/rescued")
  entry = "{path}{each("", "=mine", "/notes=mine")}"
  command =
    each("install top -b a v1", "install top -b a v2", "install top -b b v2", "remove top a")
  with_tool(() => {
    if each(false, true) { _ = lodge("install top -b a v1") }
    stage("top", [entry])
    preview = run_command("{command} --dry-run")
    report = preview.stdout.trim_suffix("This was a dry run, so nothing has changed.\n")
    expect run_command(command) == CommandResult { ..preview, stdout: report }
  })
}

test "each bundle's closing line speaks of that bundle alone" with scenarios {
  with_tool(() => {
    write_file("top/notes.txt", "ours")
    stage("fmt1", ["bin/fmt=v1"])
    stage("lint1", ["bin/lint=v1", "etc/lint.conf=level=1"])
    expect preview_and_run("install top -b fmt fmt1 -b lint lint1") == [
      "added bin/",
      "added etc/",
      "added bin/fmt",
      "added bin/lint",
      "added etc/lint.conf",
      "fmt: installed",
      "lint: installed",
    ]

    stage("fmt2", ["bin/fmt=v2"])
    expect preview_and_run("install top -b fmt fmt2 -b lint lint1")
      == ["replaced bin/fmt", "fmt: upgraded", "lint: up to date"]

    stage("doc1", ["faq.txt=faq", "guide.txt=guide"])
    expect preview_and_run("install top -b fmt fmt2 -b doc doc1")
      == ["added faq.txt", "added guide.txt", "fmt: up to date", "doc: installed"]

    write_file("top/etc/lint.conf", "level=9")
    stage("fmt3", ["bin/fmt=v3"])
    expect preview_and_run("install top -b lint lint1 -b fmt fmt3") == [
      "replaced bin/fmt",
      "kept etc/lint.conf: it has been edited",
      "lint: up to date",
      "fmt: upgraded",
    ]

    stage("fmt4", ["bin/fmt=v3", "bin/lint=v1"])
    stage("lint2", ["etc/lint.conf=level=1"])
    expect preview_and_run("install top -b fmt fmt4 -b lint lint2 -b doc doc1") == [
      "passed bin/lint from lint to fmt",
      "kept etc/lint.conf: it has been edited",
      "kept bin/: fmt uses it",
      "fmt: upgraded",
      "lint: upgraded",
      "doc: up to date",
    ]

    waiting = "kept etc/lint.conf: it has been edited, so the new version is etc/lint.conf.new"
    stage("lint3", ["etc/lint.conf=level=2"])
    expect preview_and_run("install top -b fmt fmt4 -b lint lint3")
      == ["added etc/lint.conf.new", waiting, "fmt: up to date", "lint: upgraded"]

    write_file("top/faq.txt", "our faq")
    stage("doc2", ["guide.txt=guide"])
    expect preview_and_run("install top -b doc doc2 -b lint lint3")
      == [waiting, "kept faq.txt: it has been edited", "doc: upgraded", "lint: up to date"]
  })
}

test "commands that only read wait for a recovery" with scenarios {
  with_tool(() => {
    stage("top", [".lodge/work", ".lodge/work.made-by-lodge="])
    expect run_command(
      each("list top", "show top a", "leftovers top", "install top -b a v1 --dry-run")
    ) == refusal("a change was interrupted, so run `lodge recover` first")
    _ = lodge("recover top")
    expect lodge("list top").is_empty()
  })
}

test "a .lodge that was there before stays, with whatever is in it" with scenarios {
  entry = each(".lodge", ".lodge/notes=mine", ".lodge/rescued", ".lodge/made-by-lodge=mine")
  with_tool(() => {
    stage("top", [entry])
    before = whole_tree()
    for command in ["recover top", "install top -b a v1", "install top -b a v2", "remove top a"] {
      _ = lodge(command)
    }

    expect whole_tree() == before
  })
}

test "a .lodge that lodge made goes once it holds nothing of anyone's" with scenarios {
  with_tool(() => {
    _ = lodge("install top -b a v1")
    write_file("top/.lodge/notes", "mine")
    _ = lodge("remove top a")
    expect read_file("top/.lodge/notes") == "mine"
    remove_file("top/.lodge/notes")
    _ = lodge("recover top")
    expect whole_tree().is_empty()
  })
}

test "someone's file at the name of .lodge, or of its mark, is left alone" with scenarios {
  entry = each(".lodge=mine", ".lodge.made-by-lodge=mine")
  with_tool(() => {
    stage("top", [entry])
    expect run_command("install top -b a v1").exit_code == 3
    expect whole_tree() == [entry]
  })
}

test "a link at the name of .lodge isn't followed" with scenarios {
  with_tool(() => {
    stage("top", ["mine/work/0=mine", "mine/work.made-by-lodge="])
    main_host().run_function(
      () => file_details.make_symlink_below(io.Folder.open_to_edit("top"), ".lodge", "mine")
    )
    before = whole_tree()
    expect run_command(each("install top -b a v1", "recover top")).exit_code == 3
    expect whole_tree() == before
  })
}

test "a bundle can't ship those names" with scenarios {
  name = each(".lodge", ".lodge.made-by-lodge")
  with_tool(() => {
    stage("v1", ["{name}="])
    expect run_command("install top -b a v1")
      == refusal("v1/{name} can't be installed, since lodge uses that name itself")
  })
}

test "what someone has at a name that a change needs is left alone" with scenarios {
  (entry, needed) = each(
    (".lodge/work", ".lodge/work"),
    (".lodge/work=mine", ".lodge/work"),
    (".lodge/work/notes=mine", ".lodge/work"),
    (".lodge/work/0=mine", ".lodge/work"),
    (".lodge/receipts.new=mine", ".lodge/receipts.new"),
  )

  with_tool(() => {
    if each(false, true) { _ = lodge("install top -b a v1") }
    stage("top", [entry])
    before = whole_tree()
    _ = lodge("recover top")
    _ = lodge("list top")
    expect run_command("install top -b a v2")
      == refusal("lodge needs the name {needed}, so move what's there somewhere else")
    expect whole_tree() == before
  })
}

test "installing the same version again only restores what's missing" with scenarios {
  with_tool(() => {
    _ = lodge("install top -b a v1")
    expect lodge("install top -b a v1") == ["a: up to date"]
    remove_file("top/bin/tool")
    expect lodge("install top -b a v1") == ["added bin/tool", "a: upgraded"]
  })
}

test "a step that isn't permitted is named, undone, and no obstacle to later changes"
    with scenarios {
  with_tool(() => {
    _ = lodge("install top -b a v1")
    before = tree()
    main_host().run_function(() => file_details.chmod("top/etc", 0o555))
    expect run_command("install top -b a v2") == CommandResult {
      exit_code: 3,
      stderr: "lodge: undid a change that didn't finish\nlodge: top/etc/conf: access is denied\n",
    }

    expect tree() == before

    stage("b", ["bin/b=1"])
    expect lodge("install top -b b b") == ["added bin/b", "b: installed"]
  })
}

test "a disk that can't keep a file's mode gets no part of the bundle" with scenarios {
  with_tool(() => {
    main_host().edit_disk(disk => { disk.fixed_mode = 0o777 })
    expect run_command("install top -b a v1") == CommandResult {
      exit_code: 3,
      stderr: "lodge: v1/bin/tool changed as it was copied, or its mode can't be kept\n",
    }

    expect whole_tree().is_empty()
  })
}

test "a change that reaches into another file system is undone" with scenarios {
  with_tool(() => {
    _ = lodge("install top -b a v1")
    make_folder("top/lib")
    main_host().edit_disk(disk => disk.mount("top/lib"))
    before = whole_tree()
    expect run_command("install top -b a v2").exit_code == 3
    expect whole_tree() == before
  })
}

test "a full disk fails a change, even a removal, and changes nothing" with scenarios {
  with_tool(() => {
    _ = lodge("install top -b a v1")
    before = whole_tree()
    main_host().edit_disk(disk => { disk.free_bytes = 0 })
    expect run_command(each("install top -b a v2", "remove top a")).exit_code == 3
    expect whole_tree() == before
  })
}

test "a refusal changes nothing" with scenarios {
  with_tool(() => {
    write_file("top/lib", "mine")
    expect run_command("install top -b a v2") == refusal(
      "a needs a folder at lib, where there's a file or a link that lodge mustn't remove"
    )
    expect run_command("install top -b a v1 -b b v1") == refusal("a and b both have bin/tool")
    expect run_command("install top -b a v1 -b a v1") == refusal("the bundle a is named twice")
    expect run_command("install top -b a .")
      == refusal(". can't be installed into a folder that it holds")
    expect run_command("remove top a") == refusal("a isn't installed")
    expect tree() == ["lib=mine"]
  })
}

test "the other exit codes" with scenarios {
  with_tool(() => {
    for mistake in ["install top", "install top -b a/b v1", "remove top", "remove top ''"] {
      expect run_command(mistake).exit_code == 2
    }

    expect run_command("install typo -b a v1")
      == CommandResult { exit_code: 3, stderr: "lodge: typo: no such file or folder\n" }

    process = start_command("install top -b a v1")
    process.close_output()
    expect process.wait_for_exit(1m) == 4

    write_file("top/.lodge/receipts.json", "oops")
    expect run_command("remove top a").exit_code == 3
  })
}

// Runs a command as the owner of a file of mode 200, which stands for a teammate's private one. The
// simulated disk doesn't enforce other users' modes.
fn as_teammate(arguments: Str) {
  main_host().edit_disk(disk => { disk.ignores_modes = true })
  _ = lodge(arguments)
  main_host().edit_disk(disk => { disk.ignores_modes = false })
}

test "a teammate's private file is kept, and isn't called edited" with scenarios {
  with_tool(() => {
    stage("key1", ["key=1"])
    stage("key2", ["key=2"])
    main_host().run_function(() => file_details.chmod("key1/key", 0o200))
    as_teammate("install top -b a key1")
    expect lodge("show top a") == ["key: can't be read"]
    expect lodge("install top -b a key2") == [
      "added key.new",
      "kept key: lodge can't read it, so the new version is key.new",
      "a: upgraded",
    ]

    expect lodge("remove top a --dry-run").has("kept key: lodge can't read it")
    expect lodge("remove top a")
      == ["removed key.new", "kept key: lodge can't read it", "a: removed"]
    expect read_file("top/key") == "1"
  })
}
