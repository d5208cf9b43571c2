// Runs main on shared folders that are inside one another. The working folder is /here.
import file_details
import io
import server/scenarios { CommandResult, main_host, read_file, run_command }
import ./machine { lodge, make_folder, stage, whole_tree }
import ./main

// The install and its dry run both have to name the shared folder `other`, and leave `top` alone.
fn expect_refusal(arguments: Str, other: Str, top: Str = "top") {
  before = whole_tree(top)
  preview = run_command("{arguments} --dry-run")
  expect preview.exit_code == 1 and preview.stdout == ""
  expect preview.stderr.ends_with(" shared folder {other}\n")
  expect run_command(arguments) == preview
  expect whole_tree(top) == before
}

test "a folder inside a shared one can't become shared" with scenarios {
  scenarios.run(main.main, autostart: false, () => {
    stage("team", ["notes.txt=ours"])
    stage("fmt1", ["opt/bin/fmt=v1"])
    expect lodge("install team --bundle fmt fmt1")
      == ["added opt/", "added opt/bin/", "added opt/bin/fmt", "fmt: installed"]

    stage("lint1", ["bin/fmt=v1"])
    expect_refusal("install team/opt --bundle lint lint1", "/here/team", top: "team")
    stage("doc1", ["guide.txt=guide"])
    expect_refusal("install team/opt/bin --bundle doc doc1", "/here/team", top: "team")
  })
}

test "a folder around a shared one takes only the bundles that stay out of it" with scenarios {
  scenarios.run(main.main, autostart: false, () => {
    stage("site", ["opt/notes.txt=ours"])
    stage("lint1", ["bin/fmt=v1"])
    expect lodge("install site/opt --bundle lint lint1")
      == ["added bin/", "added bin/fmt", "lint: installed"]

    stage("doc1", ["guide.txt=guide"])
    stage("fmt1", ["opt/bin/fmt=v1"])
    expect_refusal("install site --bundle doc doc1 --bundle fmt fmt1", "site/opt", top: "site")
    expect lodge("install site --bundle doc doc1") == ["added guide.txt", "doc: installed"]

    stage("lint2", ["bin/fmt=v2"])
    expect lodge("install site/opt --bundle lint lint2") == ["replaced bin/fmt", "lint: upgraded"]
  })
}

fn expect_no_leftovers(folder: Str, other: Str) {
  message = "lodge: {folder} is inside the shared folder {other}\n"
  expect run_command("leftovers {folder}") == CommandResult { exit_code: 1, stderr: message }
}

test "leftovers doesn't list the installed files in a folder inside a shared one" with scenarios {
  scenarios.run(main.main, autostart: false, () => {
    stage("team", ["bin/oldtool=old"])
    stage("fmt1", ["bin/fmt=v1"])
    expect lodge("install team --bundle fmt fmt1") == ["added bin/fmt", "fmt: installed"]
    expect_no_leftovers("team/bin", "/here/team")
    expect lodge("leftovers team") == ["bin/oldtool", "total: 1 file"]
  })
}

const empty_bundle_receipts = `{"bundles": {"empty": []}, "files": {}, "created_folders": {}}`

test "a bundle can't bring a shared folder with it" with scenarios {
  scenarios.run(main.main, autostart: false, () => {
    stage("team", ["notes.txt=ours"])
    stage("kit1", ["kit/tool=v1", "kit/.lodge/receipts.json={empty_bundle_receipts}"])
    expect_refusal("install team --bundle kit kit1", "kit1/kit", top: "team")
  })
}

// The folders that a history installs into, as they're typed and as they really are.
table Place  | typed: Str    | real: Str {
  outer      | "top"         | "top"
  middle     | "top/d/"      | "top/d"
  inner      | "top/d/d"     | "top/d/d"
  sibling    | "top/d/../dd" | "top/dd"
  linked_in  | "link"        | "top/d/d"
  linked_out | "top/link"    | "outside"
}

// Each bundle has one file, so three of them can reach top/d/d/f.
table Package | file: Str | folders: Str {
  flat        | "f"       | ""
  nested      | "d/f"     | "d"
  deep        | "d/d/f"   | "d d/d"
}

type Installation = (Place, Package)

// The nearest of the `shared` folders above `place`, unless that's shared itself.
fn enclosing(place: Place, shared: [Text]) -> Text? {
  if shared.has(place.real) { return none }
  "/here/{try shared.sorted().last_where(folder => place.real.starts_with("{folder}/"))}"
}

fn shared_folders(installed: Set<(Text, Package)>) -> List<Text> {
  installed.map(((folder, _)) => folder)
}

// The shared folder that an install has to be refused for. `shared` has real places.
fn obstacle(place: Place, package: Package, shared: [Text]) -> Text? {
  if enclosing(place, shared) is some(above) { return above }
  below = try package.folders.words().first_where(path => shared.has("{place.real}/{path}"))
  "{place.typed.trim_suffix("/")}/{below}"
}

// Installs each bundle in turn, or removes it if it's there already.
fn check_history(history: [Installation]) {
  scenarios.run(main.main, autostart: false, () => {
    for place in Place.all { make_folder(place.real) }
    for package in Package.all { stage(package.name, ["{package.file}=same"]) }
    main_host().run_function(() => {
      here = io.Folder.open_to_edit(".")
      file_details.make_symlink_below(here, "link", "top/d/d")
      file_details.make_symlink_below(here, "top/link", "../outside")
    })

    var installed = Set<(Text, Package)>()
    for (place, package) in history {
      install = "install {place.typed} -b {package.name} {package.name}"
      if installed.has((place.real, package)) {
        _ = lodge("remove {place.typed} {package.name}")
        installed.swap_remove((place.real, package))
      } else if obstacle(place, package, shared_folders(installed)) is some(other) {
        expect_refusal(install, other)
      } else {
        _ = lodge(install)
        installed.add((place.real, package))
      }

      // This much has to hold even if the rule is wrong: no file has two owners, or is lost.
      owned = installed.map(((folder, its)) => "{folder}/{its.file}")
      expect Set.of(owned).size == owned.size and owned.all(path => read_file(path) == "same")
    }

    check_leftovers(shared_folders(installed))
  })
}

// It works in just those places where no other folder's receipts could be missed.
fn check_leftovers(shared: [Text]) {
  for place in Place.all {
    if enclosing(place, shared) is some(other) {
      expect_no_leftovers(place.typed, other)
    } else {
      _ = lodge("leftovers {place.typed}")
    }
  }
}

test "no two installs give one file two receipts, and all others are accepted" with scenarios {
  check_history([(each(Place.all), each(Package.all)), (each(Place.all), each(Package.all))])
}

test "nor does any history of installs and removals" (history: List<Installation>) with scenarios {
  set_time_limit(120s)
  check_history(history)
}

// The bundle `tool` is staged, and installed in each of `folders`.
fn with_tool_in(folders: [Str], scene: fn()) {
  scenarios.run(main.main, autostart: false, () => {
    make_folder("top/d/d")
    stage("tool", ["f=1"])
    for folder in folders { _ = lodge("install {folder} -b tool tool") }
    scene()
  })
}

test "a folder above counts if lodge can look in it, whoever owns it" with scenarios {
  with_tool_in(["top"], () => {
    main_host().run_function(() => {
      for path in ["top/.lodge/receipts.json", "top/.lodge"] {
        file_details.set_metadata(io.Folder.open_to_edit("."), path, user: 1000)
      }

      file_details.chmod("top", 0o111)
    })

    expect_refusal("install top/d -b tool tool", "/here/top", top: "tool")
  })
}

test "one that it can't look in doesn't count, or hide those above it" with scenarios {
  with_tool_in(["top/d", "top"], () => {
    main_host().run_function(() => file_details.chmod("top/d/.lodge", 0))
    expect run_command("install top/d/d -b tool tool").stderr
      == "lodge: top/d/d is inside the shared folder /here/top\n"
    _ = lodge("remove top tool")
    expect lodge("install top/d/d -b tool tool") == ["added f", "tool: installed"]
  })
}

test "nor does it hide those between it and the working folder" with scenarios {
  with_tool_in(["top"], () => {
    main_host().run_function(() => file_details.chmod("/", 0))
    expect_refusal("install top/d/d -b tool tool", "/here/top")
    _ = lodge("remove top tool")
    expect lodge("install top/d/d -b tool tool") == ["added f", "tool: installed"]
  })
}

test "but leftovers lists nothing below a .lodge that it can't look in" with scenarios {
  with_tool_in([], () => {
    stage("outer", ["d/g=1"])
    _ = lodge("install top -b outer outer")
    main_host().run_function(() => file_details.chmod("top/.lodge", 0))
    expect run_command("leftovers top/d") == CommandResult {
      exit_code: 1,
      stderr: "lodge: top/d is inside /here/top, which may be shared, but whose .lodge is closed\n",
    }
  })
}

test "the root can be a shared folder too" with scenarios {
  with_tool_in(["/"], () => expect_refusal("install top -b tool tool", "/"))
}

test "a bundle doesn't land in a folder whose .lodge can't be looked in" with scenarios {
  with_tool_in(["top/d"], () => {
    main_host().run_function(() => file_details.chmod("top/d/.lodge", 0))
    stage("outer", ["d/f=1"])
    expect run_command("install top -b outer outer{each("", " --dry-run")}").exit_code == 3
    expect lodge("list top").is_empty()
  })
}

test "a .lodge with no receipts of its own doesn't make a folder shared" with scenarios {
  with_tool_in([], () => {
    stage("outer", ["d/g=1", "e/.lodge/notes=1", "e/x.lodge/receipts.json=1"])
    stage("top", ["d/elsewhere/receipts.json=1"])
    if each<Str?>("d/.lodge", "d/.lodge=mine", none) is some(entry) {
      stage("top", [entry])
    } else {
      main_host().run_function(() => {
        file_details.make_symlink_below(io.Folder.open_to_edit("top"), "d/.lodge", "elsewhere")
      })
    }

    _ = lodge("install top/d/d -b tool tool")
    _ = lodge("install top -b outer outer")
  })
}

test "other commands take no notice of an overlap, so one that's there can be removed"
    with scenarios {
  with_tool_in([], () => {
    stage("outer", ["d/g=1"])
    _ = lodge("install top -b outer outer")
    expect lodge("list top/d").is_empty() and lodge("recover top/d").is_empty()
    expect run_command("remove top/d tool").stderr == "lodge: tool isn't installed\n"

    stage("top", ["d/.lodge/receipts.json={empty_bundle_receipts}"])
    expect_refusal("install top -b outer outer", "top/d")
    expect lodge("show top outer") == ["d/: not created by lodge", "d/g: as installed"]
    expect lodge(each("remove top outer", "install top -b outer tool")).has("removed d/g")
  })
}

test "a folder whose last removal was cut short doesn't get back in as a shared one"
    with scenarios {
  with_tool_in(["top"], () => {
    stage("top", [`d/.lodge/receipts.json={}`])
    expect run_command("install top/d -b tool tool{each("", " --dry-run")}").stderr
      == "lodge: top/d is inside the shared folder /here/top\n"
  })
}

const v1_content =
  `{"regular": ["2d27fbdf4e8ca207afbfa388ca9172fbcc6c70e534af2476b3b704f87debadcf", 420]}`

// What a first install of `file`, in the new folder `parent`, leaves if it's killed just before it
// saves its receipts.
fn stage_killed_install(top: Str, parent: Str, file: Str) {
  path = "{parent}/{file}"
  receipt = `{"bundle": "a", "standing": "placed", "content": ` + v1_content + `}`
  receipts =
    `{"bundles": {"a": ["DIR"]}, "files": {"PATH": RECEIPT}, "created_folders": {"DIR": "a"}}`
  journal = `{"steps": [{"path": "DIR", "before": "nothing", "after": "folder"}, `
    + `{"path": "PATH", "before": "nothing", "after": {"file": `
    + v1_content
    + `}}]}`
  for entry in [
    ".lodge.made-by-lodge=",
    ".lodge/receipts.new={receipts}",
    ".lodge/work.made-by-lodge=",
    ".lodge/work/journal.json={journal}",
    "PATH=v1\n",
  ] {
    stage(top, [entry.replace("DIR", parent).replace("PATH", path).replace("RECEIPT", receipt)])
  }
}

test "a folder with an unfinished change is shared until that's recovered" with scenarios {
  scenarios.run(main.main, autostart: false, () => {
    stage("fmt1", ["bin/fmt=v1\n"])
    make_folder("team")
    _ = lodge("install team --bundle fmt fmt1")
    stage_killed_install("team/opt", "bin", "fmt")
    stage("fmt2", ["opt/bin/fmt=v1\n"])
    expect_refusal("install team --bundle fmt fmt2", "team/opt", top: "team")
    expect_refusal("adopt team --bundle other fmt2", "team/opt", top: "team")

    expect run_command("recover team/opt")
      == CommandResult { exit_code: 0, stderr: "lodge: undid a change that didn't finish\n" }
    stage("doc1", ["opt/guide.txt=guide\n"])
    expect lodge("install team --bundle doc doc1") == ["added opt/guide.txt", "doc: installed"]
  })
}

test "that goes for one above too, and one that's staged" with scenarios {
  scenarios.run(main.main, autostart: false, () => {
    stage_killed_install("site", "opt", "lint")
    stage("lint1", ["lint=v1\n"])
    expect_refusal("{each("adopt", "install")} site/opt -b lint lint1", "/here/site", top: "site")
    expect_no_leftovers("site/opt", "/here/site")

    make_folder("top")
    stage_killed_install("kit1/kit", "bin", "tool")
    expect_refusal("install top -b kit kit1", "kit1/kit")
  })
}
