import system { FakeDisk }

with Fs, Disk, FileInfo, FileControl = FakeDisk.new()

const sha256_of_abc = "ba7816bf8f01cfea414140de5dae2223b00361a396177a9cb410ff61f20015ad"

// Makes top/bin/tool, and the link top/link to the folder that it's in.
fn sample() -> io.Folder {
  top = io.Folder.open_or_create("top")
  top.make_folders("bin")
  top.save("bin/tool", "abc")
  file_details.set_metadata(top, "bin/tool", mode: 0o7755)
  file_details.make_symlink_below(top, "link", "bin")
  top
}

test "a look tells contents and modes apart, and follows no link" {
  top = sample()
  expect look(top, "bin") == :folder
  expect look(top, "bin/tool") == :file(:regular(sha256_of_abc, 0o7755))
  expect look(top, "link") == :file(:link("bin"))
  expect look(top, each("missing", "link/tool", "bin/tool/below")) == :nothing
}

test "a file that can't be read is someone's, but can't be shipped" {
  top = sample()
  file_details.set_metadata(top, "bin/tool", mode: 0)
  expect look(top, "bin/tool") == :unreadable
  expect read_bundle(top) fails io.Error { reason: :denied, .. }
}

test "a pipe is someone's, and isn't taken for an empty place" {
  top = sample()
  file_details.make_pipe("top/pipe", 0o600)
  expect look(top, "pipe") == :other
}

test "a bundle has files, links and folders, and no set-ID or sticky bit" {
  bundle = read_bundle(sample())
  expect bundle.folders == Map.of_pairs([("bin", 0o755)])
  expect bundle.files
    == Map.of_pairs([("bin/tool", :regular(sha256_of_abc, 0o755)), ("link", :link("bin"))])
}

test "a bundle can't have a pipe, or the installer's own folder" {
  top = sample()
  file_details.make_pipe("top/pipe", 0o600)
  expect read_bundle(top) fails Unfit.special_file("top/pipe")
  top.make_folders(".lodge")
  expect read_bundle(top) fails Unfit.reserved_name("top/.lodge")
}

test "a survey doesn't go through a link, or read what the change doesn't concern" {
  folders = Map.of_pairs<Text, Mode>([("bin", 0o755), ("link", 0o755)])
  incoming = Map.of_pairs<Text, Bundle>([("a", Bundle { folders })])
  expect survey(sample(), Ledger {}, Request { incoming }).things
    == Map.of_pairs([("bin", :folder), ("link", :other), ("bin/tool", :other)])
}
