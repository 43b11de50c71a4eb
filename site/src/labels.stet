// What a cell can be called. Bones are numbered, since the preparator doesn't know what they are
// until she has dug them out.
import json { Json }

pub table Label | title: Str {
  unlabeled     | "Unlabeled"
  rock          | "Rock"
  bone_1        | "Bone 1"
  bone_2        | "Bone 2"
  bone_3        | "Bone 3"
  bone_4        | "Bone 4"
  bone_5        | "Bone 5"
}

pub Label is Json

pub const bones: List<Label> = [:bone_1, :bone_2, :bone_3, :bone_4, :bone_5]

pub fn Label.is_bone(self) -> Bool {
  claim result == bones.has(self)

  self != :unlabeled and self != :rock
}

pub fn listed(chosen: [Label]) -> Text {
  titles = chosen.map(label => label.title)
  if titles.size < 2 { return titles.join("") }
  "{titles[..titles.size - 1].join(", ")} and {titles[titles.size - 1]}"
}

expect listed(bones[..1]) == "Bone 1" and listed(bones[2..]) == "Bone 3, Bone 4 and Bone 5"
