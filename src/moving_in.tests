// Runs main on shared folders that were filled by hand.
import file_details
import io
import server/scenarios { CommandResult, main_host, read_file, run_command, write_file }
import ./machine { lodge, make_folder, stage, tree, whole_tree }
import ./main

// Version 1 of a bundle has been copied into `top` by hand.
fn with_a_copy(scene: fn()) {
  scenarios.run(main.main, autostart: false, () => {
    for folder in ["top", "v1"] { stage(folder, ["bin/tool=1", "etc/conf=1"]) }
    stage("v2", ["bin/tool=2", "etc/conf=2"])
    scene()
  })
}

fn chmod(path: Str, mode: Int) {
  main_host()
    .run_function(() => file_details.set_metadata(io.Folder.open_to_edit("."), path, mode: mode))
}

// Adopts after a dry run, which has to give the same report and leave the receipts alone.
fn adopt(arguments: Str) -> List<Text> {
  before = read_file("top/.lodge/receipts.json")
  preview = lodge("adopt {arguments} --dry-run")
  expect read_file("top/.lodge/receipts.json") == before
  report = lodge("adopt {arguments}")
  expect preview == report + ["This was a dry run, so nothing has changed."]
  report
}

// The adoption and its dry run both have to give `message`, and change nothing.
fn expect_refusal(arguments: Str, message: Str) {
  before = whole_tree()
  for option in [" --dry-run", ""] {
    expect run_command("adopt {arguments}{option}")
      == CommandResult { exit_code: 1, stderr: "lodge: {message}\n" }
  }

  expect whole_tree() == before
}

test "a team moves in, upgrades, adopts the rest and moves out" with scenarios {
  scenarios.run(main.main, autostart: false, () => {
    stage("top", ["bin/fmt=v1", "bin/oldtool=old", "etc/fmt.conf=width=120", "lib/fmt/old.py=v1"])
    stage("top", ["attic/a.txt=a", "attic/2019/b.txt=b"])
    stage("fmt1", ["bin/fmt=v1", "doc/fmt.txt=doc", "etc/fmt.conf=width=80", "lib/fmt/old.py=v1"])
    before = tree()
    expect adopt("top --bundle fmt fmt1") == [
      "adopted bin/fmt",
      "missing doc/fmt.txt",
      "kept etc/fmt.conf: it differs",
      "adopted lib/fmt/old.py",
      "fmt: adopted",
    ]
    expect tree() == before

    stage("top", ["bin/lint=v1", "etc/lint.conf=level=9"])
    stage("lint0", ["bin/lint=v0", "etc/lint.conf=level=1"])
    expect_refusal(
      "top --bundle lint lint0",
      "lint has nothing to adopt, since none of its files is there just as it's staged",
    )

    stage("fmt2", ["bin/fmt=v2", "doc/fmt.txt=doc", "etc/fmt.conf=width=80"])
    stage("lint1", ["bin/lint=v1", "etc/lint.conf=level=1"])
    expect lodge("install top --bundle fmt fmt2 --bundle lint lint1") == [
      "removed lib/fmt/old.py",
      "added doc/",
      "replaced bin/fmt",
      "added doc/fmt.txt",
      "added etc/lint.conf.new",
      "kept etc/fmt.conf: it has been edited",
      "kept bin/lint: lodge didn't put it there",
      "kept etc/lint.conf: lodge didn't put it there, so the new version is etc/lint.conf.new",
      "kept lib/fmt/: lodge didn't create it",
      "kept lib/: lodge didn't create it",
      "fmt: upgraded",
      "lint: installed",
    ]

    expect lodge("leftovers top") == [
      "attic/: 2 files",
      "bin/lint: not adopted by lint",
      "bin/oldtool",
      "etc/lint.conf: not adopted by lint",
      "lib/: 0 files",
      "total: 5 files",
    ]

    expect_refusal(
      "top --bundle lint lint1 --bundle fmt fmt1",
      "another version of fmt is installed",
    )
    expect adopt("top --bundle fmt fmt2 --bundle lint lint1")
      == ["adopted bin/lint", "kept etc/lint.conf: it differs", "fmt: up to date", "lint: adopted"]

    expect lodge("remove top fmt lint") == [
      "removed bin/fmt",
      "removed doc/fmt.txt",
      "removed bin/lint",
      "removed etc/lint.conf.new",
      "removed doc/",
      "kept etc/fmt.conf: it has been edited",
      "kept etc/lint.conf: it has been edited",
      "kept etc/: lodge didn't create it",
      "kept bin/: lodge didn't create it",
      "fmt: removed",
      "lint: removed",
    ]

    expect lodge("leftovers top")
      == ["attic/: 2 files", "bin/: 1 file", "etc/: 2 files", "lib/: 0 files", "total: 5 files"]
  })
}

test "the files are in byte order across the bundles, and the bundles as given" with scenarios {
  with_a_copy(() => {
    for folder in ["top", "z"] { stage(folder, ["bin.txt=1", "bin/z=1", "Z=1"]) }
    chmod("top/bin/tool", 0o755)
    expect adopt("top -b z z -b a v1") == [
      "adopted Z",
      "adopted bin.txt",
      "kept bin/tool: only its mode differs",
      "adopted bin/z",
      "adopted etc/conf",
      "z: adopted",
      "a: adopted",
    ]
  })
}

test "a file that couldn't be read stays mine until an adoption can read it" with scenarios {
  with_a_copy(() => {
    chmod("top/etc/conf", 0o200)
    unread = "kept etc/conf: lodge can't read it"
    expect adopt("top -b a v1") == ["adopted bin/tool", unread, "a: adopted"]
    expect adopt("top -b a v1") == [unread, "a: up to date"]

    chmod("top/etc/conf", 0o644)
    expect lodge("remove top a --dry-run").has("kept etc/conf: lodge didn't put it there")
    expect adopt("top -b a v1") == ["adopted etc/conf", "a: adopted"]
    expect lodge("remove top a").has("removed etc/conf")
  })
}

test "so does one that I put where a file was missing" with scenarios {
  with_a_copy(() => {
    stage("v1", ["later=1"])
    expect adopt("top -b a v1").has("missing later")
    write_file("top/later", "1")
    expect lodge("remove top a --dry-run").has("kept later: lodge didn't put it there")
    expect adopt("top -b a v1") == ["adopted later", "a: adopted"]
  })
}

test "what's unfit to install is unfit to adopt" with scenarios {
  with_a_copy(() => {
    expect_refusal("top -b a v1 -b b v1", "a and b both have bin/tool")
    expect_refusal("top -b a v1 -b a v1", "the bundle a is named twice")
    expect_refusal("top -b a top", "top can't be installed into a folder that it holds")

    stage("odd", ["bin/tool/f=1", "etc/conf=1"])
    expect_refusal(
      "top -b a odd",
      "a needs a folder at bin/tool, where there's a file or a link that lodge mustn't remove",
    )

    stage("odd", [".lodge"])
    expect_refusal(
      "top -b a odd",
      "odd/.lodge can't be installed, since lodge uses that name itself",
    )

    _ = lodge("adopt top/bin -b inner v1/bin")
    expect_refusal("top -b a v1", "a would reach into the shared folder top/bin")

    make_folder("top/.lodge/work")
    stage("conf", ["etc/conf=1"])
    expect_refusal(
      "top -b a conf",
      "lodge needs the name .lodge/work, so move what's there somewhere else",
    )
  })
}

test "no adoption takes a file that has an owner" with scenarios {
  with_a_copy(() => {
    _ = adopt("top -b a v1")
    expect_refusal("top -b b v1", "b can't have bin/tool, which belongs to a")
    expect_refusal("top/bin -b b v1/bin", "top/bin is inside the shared folder /here/top")
    for mistake in ["adopt top -b b v1 --take-from a", "adopt top"] {
      expect run_command(mistake).exit_code == 2
    }
  })
}

test "an adoption recovers first, and its dry run waits for that" with scenarios {
  with_a_copy(() => {
    stage("top", [".lodge/work", ".lodge/work.made-by-lodge="])
    expect run_command("adopt top -b a v1 --dry-run").stderr
      == "lodge: a change was interrupted, so run `lodge recover` first\n"
    expect lodge("adopt top -b a v1") == ["adopted bin/tool", "adopted etc/conf", "a: adopted"]
  })
}

test "leftovers follows no link, and skips only lodge's own records at the top" with scenarios {
  with_a_copy(() => {
    stage("top", [".lodge/rescued/1=mine", ".lodge.made-by-lodge=", "etc/.lodge/receipts.json="])
    main_host().run_function(() => {
      here = io.Folder.open_to_edit(".")
      file_details.make_symlink_below(here, "top/link", "../v1")
      file_details.make_symlink_below(here, "top/bin/link", "../etc")
      file_details.make_pipe("top/pipe", 0o600)
    })

    lines: List<Text> = ["bin/: 2 files", "etc/: 2 files", "link", "pipe"]
    expect lodge("leftovers top") == lines + ["total: 6 files"]
    write_file("top/.lodge.made-by-lodge", "mine")
    expect lodge("leftovers top") == [".lodge.made-by-lodge"] + lines + ["total: 7 files"]
  })
}

test "it names each folder that it may not list, in order, and carries on" with scenarios {
  with_a_copy(() => {
    _ = adopt("top -b a v1")
    expect lodge("leftovers top") == ["total: 0 files"]

    stage("top", ["old/a/private/f=1", "old/z/f=1", "old.txt=1", "private/f=1"])
    mode = each(0, 0o100, 0o400)
    for folder in ["etc", "old/a/private", "private"] { chmod("top/{folder}", mode) }
    expect lodge("leftovers top") == [
      "etc/: can't be read",
      "old/: 1 file",
      "old.txt",
      "old/a/private/: can't be read",
      "private/: can't be read",
      "total: 2 files",
    ]
  })
}

test "it leaves out edits and copies, and a version that was accepted" with scenarios {
  with_a_copy(() => {
    _ = lodge("install top -b a v2")
    write_file("top/bin/tool.new", "half merged")
    write_file("top/etc/conf", "2")
    expect lodge("leftovers top") == ["bin/tool: not adopted by a", "total: 1 file"]

    expect adopt("top -b a v2") == ["kept bin/tool: it differs", "a: adopted"]
    expect lodge("leftovers top") == ["total: 0 files"]
  })
}
