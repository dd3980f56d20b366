part of teaching

// The longest topic that these openings can hold. One that's too short for a part is only of use
// as the last.
spec fn capacity(openings: [Part], shortest_part: Int) -> Int {
  claim result >= 0 and result >= usable_time(openings, shortest_part)

  first = openings.first() else return 0
  later = capacity(openings[1..], shortest_part)
  if first.minutes >= shortest_part { first.minutes + later } else { max(first.minutes, later) }
}

proof fn no_split_beats_capacity(
  parts: [Part],
  minutes: Int,
  openings: [Part],
  shortest_part: Int,
) {
  require is_ascending(openings) and is_split(parts, minutes, shortest_part)
  require every part in parts { is_inside(part, openings) }

  claim minutes <= capacity(openings, shortest_part)

  if parts.size > 0 {
    if parts[0].at == openings[0].at {
      no_split_beats_capacity(parts[1..], minutes - parts[0].minutes, openings[1..], shortest_part)
    } else {
      no_split_beats_capacity(parts, minutes, openings[1..], shortest_part)
    }
  }
}
