// The loudness that a level adjustment gives each clip.
import ./median { median, middle }
import ./prompts { ClipId, Join, Mix }
import ./sound { Offset }

// `level` is the median loudness of the clips in this one's group, itself included.
pub spec fn is_group_median(level: Offset, clip: ClipId, joins: [Join], mix: Mix) -> Bool {
  opaque

  if not mix.covers(joins) or not (group_of_each(mix.sounds.size, joins) returns _) { return false }
  groups = group_of_each(mix.sounds.size, joins)
  clip < groups.size
    and groups.size == mix.sounds.size
    and level == middle(loudness_in(groups[clip], groups, mix))
}

spec fn loudness_in(group: Int, groups: [Int], mix: Mix) -> [Offset] {
  require groups.size <= mix.sounds.size

  range_list(0, groups.size)
    .filter(clip => groups[clip] == group)
    .map(clip => mix.sounds[clip].loudness)
}

// Clips are in one group if a chain of joins links them, and a group's level is their median. So a
// game that's quiet throughout stays quiet.
pub fn group_levels(joins: [Join], mix: Mix) -> List<Offset> {
  proved require mix.covers(joins)
  claim result.size == mix.sounds.size
  claim every clip in 0..result.size { is_group_median(result[clip], clip, joins, mix) }
  claim every join in joins { result[join.first] == result[join.second] }

  groups = group_of_each(mix.sounds.size, joins)
  groups.map(group => level_of(group, groups, mix))
}

// A group is known by one of its clips.
fn group_of_each(clips: Size, joins: [Join]) -> List<Int> {
  proved require every join in joins { join.first < clips and join.second < clips }
  claim result.size == clips
  claim every join in joins { result[join.first] == result[join.second] }

  var groups = List.filled_by(clips, clip => Int(clip))
  for join in joins {
    (kept, merged) = (groups[join.first], groups[join.second])
    groups = groups.map(group => if group == merged { kept } else { group })
  }

  groups
}

fn level_of(group: Int, groups: [Int], mix: Mix) -> Offset {
  proved require groups.size == mix.sounds.size
  claim result == middle(loudness_in(group, groups, mix))

  var levels = List<Offset>()
  for clip, sound in mix.sounds {
    invariant levels
      == range_list(0, clip).filter(it => groups[it] == group).map(it => mix.sounds[it].loudness)

    if groups[clip] == group { levels.push(sound.loudness) }
  }

  median(levels)
}
