// Runs main on staged folders that aren't open to everyone.
import server/scenarios { main_host }
import ./machine { lodge, make_folder, stage }
import ./main

fn set_mode(path: Str, mode: Mode) {
  main_host()
    .run_function(() => file_details.set_metadata(io.Folder.open_to_edit("."), path, mode: mode))
}

fn mode_of(path: Str) -> Int? {
  main_host().run_function(() => file_details.metadata_in(io.Folder.open_to_read("."), path)?.mode)
}

fn with_umask(umask: Int, scene: fn()) {
  scenarios.run(main.main, autostart: false, () => {
    main_host().edit_disk(disk => { disk.default_umask = umask })
    make_folder("top")
    scene()
  })
}

test "a private folder is installed as one" with scenarios {
  (staged, umask, installed) = each(
    (0o700, 0o022, 0o700),
    (0o700, 0o002, 0o700),
    (0o500, 0o022, 0o700),
    (0o500, 0o002, 0o700),
    (0o750, 0o022, 0o750),
    (0o750, 0o002, 0o770),
    (0o711, 0o022, 0o711),
    (0o711, 0o002, 0o711),
    (0o755, 0o022, 0o755),
    (0o755, 0o002, 0o775),
  )

  with_umask(umask, () => {
    stage("a", ["etc/keys/token=secret"])
    set_mode("a/etc/keys", staged)
    _ = lodge("install top -b a a")
    expect mode_of("top/etc") == 0o777 - umask
    expect mode_of("top/etc/keys") == installed
  })
}

// The ticket's rule for one permission bit of a new folder, which one bundle has as `staged`.
fn allows(staged: Mode, bit: Int) -> Bool {
  read_and_search = if bit >= 0o010 { 0o050 } else { 0o005 }
  bit >= 0o100 or staged & bit != 0 or staged & read_and_search == read_and_search
}

// What the group and others may do. The owner's part varies apart, since lodge has to read it.
type Rights = Int where 0 <= it <= 0o77

// What's at the path of the folder d before it's shipped.
type Earlier = nothing | bundles_file | deleted_folder

// Installs a bundle for each of `modes`, which ships d and d/e with that mode, and one with no d.
fn check_new_folders(modes: [Mode], umask: Rights, earlier: Earlier) {
  with_umask(umask, () => {
    if earlier is not :nothing {
      stage("old", [if earlier is :bundles_file { "d=1" } else { "d" }])
      _ = lodge("install top -b 0 old")
      if earlier is :deleted_folder { main_host().run_function(() => io.remove("top/d")) }
    }

    stage("other", ["open"])
    set_mode("other", 0o700)  // The mode of STAGED itself plays no part.
    var command = "install top -b other other"
    for number, mode in modes {
      stage("{number}", ["d/e/{number}=secret"])
      for path in ["d", "d/e"] { set_mode("{number}/{path}", mode) }
      command += " -b {number} {number}"
    }

    _ = lodge(command)
    usual = 0o777 - umask
    expect mode_of("top/open") == usual
    for path in ["top/d", "top/d/e"] {
      made = mode_of(path) else panic("the folder wasn't made")

      // This much has to hold even if the rule is wrong: nobody new gets to read or search.
      expect modes.all(staged => made & 0o055 & ~staged == 0)
      for bit in mode_bits {
        expect (made & bit != 0) == (usual & bit != 0 and modes.all(staged => allows(staged, bit)))
      }
    }
  })
}

const mode_bits: List<Int> = List.filled_by(12, place => 1 << place)

test "every mode of a staged folder gives just what the rule says" with scenarios {
  check_new_folders([0o700 | each(0..=0o77)], each(0, 0o027), :nothing)
}

test "so do several bundles that ship one folder, with any umask" (
  first: Rights,
  second: Rights?,
  umask: Rights,
  earlier: Earlier,
  is_special: Bool,
) with scenarios {
  var modes: List<Mode> = [first | if is_special { 0o7500 } else { 0o700 }]
  if second is some(rights) { modes.push(0o700 | rights) }
  check_new_folders(modes, umask, earlier)
}

test "a folder that's there keeps its mode, and its bundle stays up to date" with scenarios {
  (there, staged) = each((0o755, 0o700), (0o700, 0o755))
  with_umask(0o022, () => {
    stage("a", ["d/f=1"])
    if each(false, true) { make_folder("top/d") }
    _ = lodge("install top -b a a")
    set_mode("top/d", there)
    set_mode("a/d", staged)
    expect lodge("install top -b a a") == ["a: up to date"]

    stage("a", ["d/f=2"])
    expect lodge("install top -b a a") == ["replaced d/f", "a: upgraded"]
    expect mode_of("top/d") == there
  })
}
