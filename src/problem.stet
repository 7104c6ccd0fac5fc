// The reasons why an expansion stops.

import json

pub type Problem =
  // An answer is named by its place, such as services[1].port.
  | missing_answer(Text)
  | unknown_answer(Text)
  | wrong_answer(Text, expected: Text)
  // Both of these features were selected, and the first rules out the second.
  | conflict(Text, Text)
  | unsafe_path(FileOrigin, PathFault)
  | same_path(FileOrigin, FileOrigin)
  // The first file is where the second needs a folder.
  | file_is_folder(FileOrigin, FileOrigin)
  // The feature contributes to a slot that the project doesn't have.
  | missing_slot(SlotAddress, feature: Text)
  // The feature's file has this slot twice, so a contribution couldn't appear just once.
  | repeated_slot(SlotAddress, feature: Text)
  // Each of these has to follow the next, and the last has to follow the first.
  | contradictory_order(SlotAddress, List<SnippetOrigin>)
  // These two copies give different texts for the key, and no single text wins.
  | contested_key(SlotAddress, key: Text, SnippetOrigin, SnippetOrigin)

// An expanded path, and the feature that asked for it.
pub data FileOrigin { path: Text, feature: Text }

// An expanded snippet, and the features that contributed it.
pub data SnippetOrigin { text: Text, features: List<Text> }

pub data SlotAddress { path: Text, name: Text }

pub table PathFault  | explanation: Str {
  absolute           | "starts with a slash"
  bad_character      | "has a backslash, a colon or a control character"
  empty_name         | "has an empty name in it"
  dot_name           | "has . or .. in it"
  bad_ending         | "has a name that ends with a dot or a space"
  device_name        | "has a name that Windows keeps for a device"
  short_name         | "has a name that Windows could take for another file's short name"
  reserved_character | `has one of the characters <>"|?*, which Windows can't save`
  long_name          | "has a name of over 255 bytes"
  git_name           | "has a file or folder named .git, or one that a disk could take for it"
}

pub FileOrigin is Shown {
  fn text(self) -> Text { "{json.quote(@path)} of feature {@feature}" }
}

pub SnippetOrigin is Shown {
  fn text(self) -> Text { "{json.quote(@text)} (from {@features.join(", ")})" }
}

pub SlotAddress is Shown {
  fn text(self) -> Text { "slot {@name} of {json.quote(@path)}" }
}

pub Problem is Shown {
  fn text(self) -> Text {
    match self {
      :missing_answer(place) => "{place} needs an answer"
      :unknown_answer(place) => "{json.quote(place)} isn't one of the questions"
      :wrong_answer(place, expected) => "{place} has to be {expected}"
      :conflict(first, second) => "the features {first} and {second} can't be used together"
      :unsafe_path(file, fault) => "the path {file} {fault.explanation}"
      :same_path(first, second) => "{first} and {second} would be the same file"
      :file_is_folder(file, inner) => "{file} is a file, but {inner} needs it as a folder"
      :missing_slot(slot, feature) => "feature {feature} contributes to {slot}, which isn't there"
      :repeated_slot(slot, feature) => "feature {feature} has {slot} twice"
      :contradictory_order(slot, cycle) => "in {slot}, {describe_cycle(cycle)}"
      :contested_key(slot, key, first, second) => "in {slot}, the key {json.quote(key)} has both {first} and {second}, and no single text wins"
    }
  }
}

fn describe_cycle(cycle: [SnippetOrigin]) -> Text {
  var text = ""
  for at, snippet in cycle {
    text.add(if at == 0 { "{snippet} has to follow " } else { "{snippet}, which has to follow " })
  }

  text + "the first"
}
