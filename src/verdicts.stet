// The three-way comparison for one file: its old receipt, the new version and what's there now.
import ./contents { Content, Thing }
import ./receipts { Receipt, Standing, is_unedited }

pub type Verdict =
  | write  // Put the new version there.
  | up_to_date  // The installer's file is the new version already.
  | matches  // Someone's file equals the new version, and stays theirs.
  | keep(Standing, earlier: List<Content>)  // It stays, and the bundle has nothing new for it.
  | offer(Standing, earlier: List<Content>)  // It stays, and the new version goes beside it.

pub fn decide(receipt: Receipt?, found: Thing, new: Content) -> Verdict {
  // Only an empty place or an unedited file is written, and those always get the new version.
  claim (result is :write)
    == (found is :nothing or (is_unedited(receipt, found) and found != :file(new)))

  // Nobody misses a new version: it's written, it's there, it's offered, or it was shipped before.
  claim result is :write | :offer(_, _)
    or found == :file(new)
    or (receipt is some(had) and had.content == new)

  // Someone's file never comes to pass for the installer's, which the next upgrade could replace.
  claim if result is not :write and not is_unedited(receipt, found) {
    not is_unedited(result.receipt("", new), found)
  }

  if found is :nothing { return :write }
  is_new = found == :file(new)
  if is_unedited(receipt, found) {
    return if is_new { :up_to_date } else { :write }
  }

  if is_new { return :matches }

  // A file that couldn't be read may equal the new version, and mustn't pass for an accepted one.
  someones: Standing = if found is :other | :unreadable { :matched } else { :offered }
  had = receipt else return :offer(someones, [])
  if had.content == new and had.is_shipped() { return :keep(had.standing, had.earlier) }

  // Or it may be unedited, which only a later run that can read it will be able to tell.
  earlier: List<Content> = if found is :unreadable { had.own_versions() } else { [] }
  :offer(if had.standing is :placed { :placed } else { someones }, earlier)
}

// The file's new receipt.
pub fn Verdict.receipt(self, bundle: Str, content: Content) -> Receipt {
  match self {
    :write | :up_to_date => Receipt { bundle, content, standing: :placed }
    :matches => Receipt { bundle, content, standing: :matched }
    :keep(standing, earlier) | :offer(standing, earlier) => Receipt {
      bundle,
      content,
      standing,
      earlier,
    }
  }
}
