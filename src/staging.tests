// Runs main on staged folders that aren't open to everyone.
import server/scenarios { main_host }
import ./machine { lodge, make_folder, stage }
import ./main

fn set_mode(path: Str, mode: Mode) {
  main_host()
    .run_function(() => file_details.set_metadata(io.Folder.open_to_edit("."), path, mode: mode))
}

fn mode_of(path: Str) -> Int? {
  main_host().run_function(() => file_details.metadata_in(io.Folder.open_to_read("."), path)?.mode)
}

fn with_umask(umask: Int, scene: fn()) {
  scenarios.run(main.main, autostart: false, () => {
    main_host().edit_disk(disk => { disk.default_umask = umask })
    make_folder("top")
    scene()
  })
}

test "a private folder is installed as one" with scenarios {
  (staged, umask, installed) = each(
    (0o700, 0o022, 0o700),
    (0o700, 0o002, 0o700),
    (0o500, 0o022, 0o700),
    (0o500, 0o002, 0o700),
    (0o750, 0o022, 0o750),
    (0o750, 0o002, 0o770),
    (0o711, 0o022, 0o711),
    (0o711, 0o002, 0o711),
    (0o755, 0o022, 0o755),
    (0o755, 0o002, 0o775),
  )

  with_umask(umask, () => {
    stage("a", ["etc/keys/token=secret"])
    set_mode("a/etc/keys", staged)
    _ = lodge("install top -b a a")
    expect mode_of("top/etc") == 0o777 - umask
    expect mode_of("top/etc/keys") == installed
  })
}
