// Runs main on shared folders where new versions are waiting.
import file_details
import io
import server/scenarios { CommandResult, main_host, remove_file, run_command, write_file }
import ./machine { lodge, make_folder, stage, tree, whole_tree }
import ./main

// I've edited etc/conf, and version 2 of it is waiting.
fn with_a_copy(scene: fn()) {
  scenarios.run(main.main, autostart: false, () => {
    make_folder("top")
    for version in 1..=3 {
      stage("v{version}", ["etc/conf={version}", "tool={version}"])
    }

    _ = lodge("install top -b a v1")
    write_file("top/etc/conf", "mine")
    _ = lodge("install top -b a v2")
    scene()
  })
}

// Accepts after a dry run, which has to give the same report and change nothing.
fn accept(paths: Str) -> List<Text> {
  before = whole_tree()
  preview = lodge("accept top {paths} --dry-run")
  expect whole_tree() == before
  report = lodge("accept top {paths}")
  expect preview == report + ["This was a dry run, so nothing has changed."]
  report
}

// The command and its dry run both have to give `message`, and change nothing.
fn expect_refusal(paths: Str, message: Str) {
  before = whole_tree()
  for option in [" --dry-run", ""] {
    expect run_command("accept top {paths}{option}")
      == CommandResult { exit_code: 1, stderr: "lodge: {message}\n" }
  }

  expect whole_tree() == before
}

test "accepted files are the bundle's, and the old ones are leftovers" with scenarios {
  scenarios.run(main.main, autostart: false, () => {
    stage("top", ["etc/a.conf=width=120", "etc/b.conf=color=no"])
    stage("stage", ["bin/fmt=v1", "etc/a.conf=width=80", "etc/b.conf=color=yes"])
    expect lodge("install top --bundle fmt stage") == [
      "added bin/",
      "added bin/fmt",
      "added etc/a.conf.new",
      "added etc/b.conf.new",
      "kept etc/a.conf: lodge didn't put it there, so the new version is etc/a.conf.new",
      "kept etc/b.conf: lodge didn't put it there, so the new version is etc/b.conf.new",
      "fmt: installed",
    ]

    expect_refusal("etc/a.conf bin/fmt", "bin/fmt has no new version waiting")
    expect lodge("accept top etc/b.conf --dry-run") == [
      "accepted etc/b.conf, and yours is etc/b.conf.old",
      "This was a dry run, so nothing has changed.",
    ]

    expect accept("etc/b.conf etc/a.conf etc/b.conf") == [
      "accepted etc/a.conf, and yours is etc/a.conf.old",
      "accepted etc/b.conf, and yours is etc/b.conf.old",
    ]

    expect lodge("show top fmt") == [
      "bin/: created for fmt",
      "bin/fmt: as installed",
      "etc/: not created by lodge",
      "etc/a.conf: as installed",
      "etc/b.conf: as installed",
    ]

    expect lodge("install top --bundle fmt stage") == ["fmt: up to date"]
    expect lodge("leftovers top") == ["etc/a.conf.old", "etc/b.conf.old", "total: 2 files"]
    expect lodge("remove top fmt") == [
      "removed bin/fmt",
      "removed etc/a.conf",
      "removed etc/b.conf",
      "removed bin/",
      "kept etc/: lodge didn't create it",
      "fmt: removed",
    ]

    expect tree() == ["etc", "etc/a.conf.old=width=120", "etc/b.conf.old=color=no"]
  })
}

test "the paths may be different bundles', and hold links" with scenarios {
  with_a_copy(() => {
    stage("b", ["Z=2", "etc.txt=2"])
    stage("top", ["etc.txt=mine", "link=mine"])
    main_host().run_function(() => {
      here = io.Folder.open_to_edit(".")
      file_details.make_symlink_below(here, "top/Z", "etc")
      file_details.make_symlink_below(here, "b/link", "Z")
    })

    _ = lodge("install top -b b b")
    remove_file("top/etc.txt")
    expect accept("link etc/conf etc.txt Z") == [
      "accepted Z, and yours is Z.old",
      "accepted etc.txt",
      "accepted etc/conf, and yours is etc/conf.old",
      "accepted link, and yours is link.old",
    ]

    expect tree() == [
      "Z=2", "Z.old->etc", "etc", "etc.txt=2", "etc/conf=2", "etc/conf.old=mine", "link->Z",
      "link.old=mine", "tool=2",
    ]
    expect lodge("install top -b a v2 -b b b") == ["a: up to date", "b: up to date"]
  })
}

test "a file that's as installed only loses its copy, and is then upgraded" with scenarios {
  with_a_copy(() => {
    write_file("top/etc/conf", "2")
    expect accept("etc/conf") == ["accepted etc/conf"]
    expect tree() == ["etc", "etc/conf=2", "tool=2"]
    expect lodge("install top -b a v3").has("replaced etc/conf")
  })
}

test "a second acceptance spares the file that the first one moved" with scenarios {
  with_a_copy(() => {
    _ = accept("etc/conf")
    write_file("top/etc/conf", "mine again")
    _ = lodge("install top -b a v3")
    expect accept("etc/conf") == ["accepted etc/conf, and yours is etc/conf.old.2"]
    _ = lodge("remove top a")
    expect tree() == ["etc", "etc/conf.old=mine", "etc/conf.old.2=mine again"]
  })
}

test "only a path that's spelled as show prints it has a new version" with scenarios {
  with_a_copy(() => {
    for path in ["etc/conf.new", "./etc/conf", "top/etc/conf", "etc", "../v1/tool", "/", "typo"] {
      expect_refusal("etc/conf {path}", "{path} has no new version waiting")
    }

    expect run_command("accept top").exit_code == 2
    expect run_command("accept typo etc/conf").exit_code == 3
    write_file("top/etc/conf.new", "half merged")
    expect_refusal("etc/conf", "etc/conf has no new version waiting")
  })
}

test "a name that show can't print is taken in either spelling, unless that could be two"
    with scenarios {
  with_a_copy(() => {
    stage("b", ["a\u{1}=2", "b\u{1}=2", "b\u{2}=2"])
    stage("top", ["a\u{1}=mine", "b\u{1}=mine", "b\u{2}=mine"])
    _ = lodge("install top -b b b")
    expect lodge("show top b").has("a\u{fffd}.new: the new version of a\u{fffd}")
    expect_refusal("b\u{fffd}", "b\u{fffd} could be more than one file, so give its real name")
    expect accept("a\u{fffd} b\u{2} a\u{1}") == [
      "accepted a\u{fffd}, and yours is a\u{fffd}.old",
      "accepted b\u{fffd}, and yours is b\u{fffd}.old",
    ]

    expect tree().filter(entry => entry.ends_with(".old=mine"))
      == ["a\u{1}.old=mine", "b\u{2}.old=mine"]
  })
}

test "a link in the place of the file's folder isn't followed" with scenarios {
  with_a_copy(() => {
    main_host().run_function(() => {
      io.rename("top/etc", "top/moved")
      file_details.make_symlink_below(io.Folder.open_to_edit("top"), "etc", "moved")
    })

    expect_refusal("etc/conf", "etc/conf has no new version waiting")
  })
}

test "a folder in the file's place is refused" with scenarios {
  with_a_copy(() => {
    remove_file("top/etc/conf")
    make_folder("top/etc/conf")
    expect_refusal("etc/conf", "etc/conf isn't a link or a file that lodge can read")
  })
}

test "an acceptance needs the name of the work folder, and recovers first" with scenarios {
  with_a_copy(() => {
    make_folder("top/.lodge/work")
    expect_refusal(
      "etc/conf",
      "lodge needs the name .lodge/work, so move what's there somewhere else",
    )
    write_file("top/.lodge/work.made-by-lodge", "")
    expect run_command("accept top etc/conf --dry-run").stderr
      == "lodge: a change was interrupted, so run `lodge recover` first\n"
    expect lodge("accept top etc/conf") == ["accepted etc/conf, and yours is etc/conf.old"]
  })
}
