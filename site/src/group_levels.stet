// The loudness that a level adjustment gives each clip.
import ./median { median }
import ./prompts { Join, Mix }
import ./sound { Offset }

// Clips are in one group if a chain of joins links them, and a group's level is their median. So a
// game that's quiet throughout stays quiet.
pub fn group_levels(joins: [Join], mix: Mix) -> List<Offset> {
  proved require mix.covers(joins)
  claim result.size == mix.sounds.size
  claim every join in joins { result[join.first] == result[join.second] }

  groups = group_of_each(mix.sounds.size, joins)
  groups.map(group => level_of(group, groups, mix))
}

// A group is known by one of its clips.
fn group_of_each(clips: Size, joins: [Join]) -> List<Int> {
  proved require every join in joins { join.first < clips and join.second < clips }
  claim result.size == clips
  claim every join in joins { result[join.first] == result[join.second] }

  var groups = List.filled_by(clips, clip => Int(clip))
  for join in joins {
    (kept, merged) = (groups[join.first], groups[join.second])
    groups = groups.map(group => if group == merged { kept } else { group })
  }

  groups
}

fn level_of(group: Int, groups: [Int], mix: Mix) -> Offset {
  var levels = List<Offset>()
  for clip, sound in mix.sounds {
    if groups[clip] == group { levels.push(sound.loudness) }
  }

  median(levels)
}
