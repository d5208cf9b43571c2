// The record of what has been installed in a shared folder.
import json { Json }
import ./contents { Content, Thing }

// How a file came to have a receipt.
pub type Standing =
  | placed              // The installer wrote or adopted it, though someone may have edited it.
  | offered             // It was someone's already, so the bundle's version went beside it.
  | matched             // It was someone's already, and equaled the bundle's version, or may have.
  | beside(path: Text)  // It's the new version of the file at `path`, which was in the way.

pub data Receipt {
  bundle: Text,
  content: Content,  // the version that the bundle last shipped
  standing: Standing,
  earlier: List<Content> = [],  // those that the file may still be, since upgrades couldn't read it
  is_dropped: Bool = false,     // it's due to go, but the upgrade couldn't read it
}

// An earlier lodge refuses a field that it doesn't know, so most receipts shouldn't have one.
pub Receipt is Json { omits_defaults = true }

// The versions that the file is unedited at.
pub fn Receipt.own_versions(self) -> List<Content> {
  claim every content: Content { result.has(content) == is_unedited(self, :file(content)) }

  if @standing is :matched or @earlier.has(@content) { @earlier } else { @earlier + [@content] }
}

// Whether the bundle has a file of its own at this receipt's path.
pub fn Receipt.is_shipped(self) -> Bool { @standing is not :beside(_) and not @is_dropped }

// Every path is relative to the shared folder, as in bin/tool.
pub data Ledger {
  bundles: Map<Text, List<Text>> = Map(),    // each bundle's name, and the folders that it ships
  files: Map<Text, Receipt> = Map(),         // by path, so that a file can't have two owners
  created_folders: Map<Text, Text> = Map(),  // by path, with the bundle that it was created for
}

pub Ledger is Json { is_saved = true }

// Whether what was found is the installer's to replace or remove. Someone who moves a new version
// over their own file has accepted it, so that counts too.
pub fn is_unedited(receipt: Receipt?, found: Thing) -> Bool {
  claim if result {
    receipt is some(had)
      and found is :file(content)
      and (content == had.content or had.earlier.has(content))
  }

  claim if receipt is some(had) and had.standing is :matched and had.earlier.is_empty() {
    not result
  }

  receipt is some(had)
    and found is :file(content)
    and (had.earlier.has(content) or (content == had.content and had.standing is not :matched))
}

// Whether `show` calls what was found "not put there by lodge".
pub fn is_not_placed(receipt: Receipt, found: Thing) -> Bool {
  receipt.standing is :offered | :matched
    and found is not :nothing
    and not is_unedited(receipt, found)
}
