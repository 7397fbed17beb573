// Why a chain is still a varied chain along the track once a substitute is swapped in.

part of swapping

proof fn swap_keeps_chain(step: Int, spare: Int, positions: [Int], track: [Stop]) {
  require is_in_legs(track), is_chain(positions, track, positions.size - 1)
  require 0 <= spare < track.size, advice.is_spare(track[spare].item, step, positions, track)
  require advice.keeps_progress(
    track[spare],
    track[positions[step - 1]],
    track[positions[step + 1]],
  )

  claim is_chain(positions.with_item_at(step, spare), track, positions.size - 1)

  // The chain uses every anchor, so a spare isn't one.
  visits_anchors(positions, track, positions.size - 1, positions.size - 1)
  spare_is_on_the_way(spare, positions[step - 1], positions[step], positions[step + 1], track)
}

proof fn spare_is_on_the_way(spare: Int, before: Int, here: Int, after: Int, track: [Stop]) {
  require is_in_legs(track),
    is_forward_jump(before, here, track),
    is_forward_jump(here, after, track)
  require 0 <= spare < track.size, spare != before, spare != after
  require not track[spare].is_anchor, not track[here].is_anchor, track[0].is_anchor
  require advice.keeps_progress(track[spare], track[before], track[after])

  claim is_forward_jump(before, spare, track) and is_forward_jump(spare, after, track)
}

proof fn swap_stays_varied(
  step: Int,
  spare: Int,
  positions: [Int],
  track: [Stop],
  variety: Variety,
) {
  require 0 <= spare < track.size, variety.is_varied(items_on(positions, track))
  require every position in positions { 0 <= position < track.size }
  require advice.has_room(track[spare].item, step, items_on(positions, track), variety)

  claim variety.is_varied(items_on(positions.with_item_at(step, spare), track))
}
