// A simulated machine for the tests that run main. Its shared folder is `top`.
import file_details
import io
import server/scenarios { main_host, run_command, write_file }

// Stages a bundle in `folder`. Each entry is a file's "path=text", or a folder's path.
pub fn stage(folder: Str, entries: [Str]) {
  make_folder(folder)
  for entry in entries {
    (path, text) = entry.cut('=')
    if text is some(contents) {
      write_file("{folder}/{path}", contents)
    } else {
      make_folder("{folder}/{path}")
    }
  }
}

pub fn make_folder(path: Str) {
  main_host().run_function(() => io.Folder.open_to_edit(".").make_folders(path))
}

// Runs a command that has to succeed with no warning, and returns its lines.
pub fn lodge(arguments: Str) -> List<Text> {
  outcome = run_command(arguments)
  expect outcome.stderr == "" and outcome.exit_code == 0
  outcome.stdout.lines().map(line => copy line)
}

// Everything in the shared folder but the installer's own files, in the form that `stage` takes.
pub fn tree() -> List<Text> {
  whole_tree().filter(entry => entry != ".lodge" and not entry.starts_with(".lodge/"))
}

pub fn whole_tree(folder: Str = "top") -> List<Text> {
  main_host().run_function(() => {
    top = io.Folder.open_to_read(".").subfolder(folder)
    top.walk(_ => true).map(entry => match entry.stat.kind {
      :folder => copy entry.name
      :link => "{entry.name}->{file_details.link_target_in(top, entry.name).utf8_lossy()}"
      else => "{entry.name}={top.read_text(entry.name)}"
    })
  })
}
