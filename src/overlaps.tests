// Runs main on shared folders that are inside one another. The working folder is /here.
import server/scenarios { run_command }
import ./machine { lodge, stage, whole_tree }
import ./main

// The install and its dry run both have to name the shared folder `other`, and leave `top` alone.
fn expect_refusal(arguments: Str, other: Str, top: Str = "top") {
  before = whole_tree(top)
  preview = run_command("{arguments} --dry-run")
  expect preview.exit_code == 1 and preview.stdout == ""
  expect preview.stderr.ends_with(" shared folder {other}\n")
  expect run_command(arguments) == preview
  expect whole_tree(top) == before
}

test "a folder inside a shared one can't become shared" with scenarios {
  scenarios.run(main.main, autostart: false, () => {
    stage("team", ["notes.txt=ours"])
    stage("fmt1", ["opt/bin/fmt=v1"])
    expect lodge("install team --bundle fmt fmt1")
      == ["added opt/", "added opt/bin/", "added opt/bin/fmt", "fmt: installed"]

    stage("lint1", ["bin/fmt=v1"])
    expect_refusal("install team/opt --bundle lint lint1", "/here/team", top: "team")
    stage("doc1", ["guide.txt=guide"])
    expect_refusal("install team/opt/bin --bundle doc doc1", "/here/team", top: "team")
  })
}

test "a folder around a shared one takes only the bundles that stay out of it" with scenarios {
  scenarios.run(main.main, autostart: false, () => {
    stage("site", ["opt/notes.txt=ours"])
    stage("lint1", ["bin/fmt=v1"])
    expect lodge("install site/opt --bundle lint lint1")
      == ["added bin/", "added bin/fmt", "lint: installed"]

    stage("doc1", ["guide.txt=guide"])
    stage("fmt1", ["opt/bin/fmt=v1"])
    expect_refusal("install site --bundle doc doc1 --bundle fmt fmt1", "site/opt", top: "site")
    expect lodge("install site --bundle doc doc1") == ["added guide.txt", "doc: installed"]

    stage("lint2", ["bin/fmt=v2"])
    expect lodge("install site/opt --bundle lint lint2") == ["replaced bin/fmt", "lint: upgraded"]
  })
}

const empty_bundle_receipts = `{"bundles": {"empty": []}, "files": {}, "created_folders": {}}`

test "a bundle can't bring a shared folder with it" with scenarios {
  scenarios.run(main.main, autostart: false, () => {
    stage("team", ["notes.txt=ours"])
    stage("kit1", ["kit/tool=v1", "kit/.lodge/receipts.json={empty_bundle_receipts}"])
    expect_refusal("install team --bundle kit kit1", "kit1/kit", top: "team")
  })
}
