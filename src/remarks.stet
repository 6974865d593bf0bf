// What the observer adds to the facts. He's a little less steady in each room than in the last.
import ./race { Outcome }
import ./rooms { Room }

pub fn opening(room: Room) -> Str {
  match room {
    :breakfast_room => """
      Hotel closed for the season. Subject A is at one door. At the other is a tray, at shoulder
      height. For convenience the space under it is called Subject B.
      """
    :palm_court => """
      Palm Court. The tables were found already laid. Subject B was at his door before the
      room had been chosen.
      """
    :grill_room => """
      Grill Room. The grill has been cold since October. Subject B has begun to take an
      interest in the other glass.
      """
    :banquet_hall => """
      Banquet Hall. Laid for a party of which the hotel has no record. I have moved my chair
      nearer the exit, for the light.
      """
    :winter_garden => """
      Winter Garden. It is dark outside and the panes reflect the room. They show two waiters.
      They do not show the chair I am sitting in.
      """
    :unlisted_room => """
      This room is not on the plans. I did not unlock it. My chair was already here, and my
      notebook, open at this page.
      """
  }
}

// These are made in order, on turns when little else happens, and none is made twice.
pub fn asides(room: Room) -> List<Str> {
  match room {
    :breakfast_room => [
      "No wires found.",
      "Both glasses were filled from the same jug.",
      "The tray is carried correctly, on the fingertips.",
      "Room temperature 14 degrees. Nothing unusual.",
    ]
    :palm_court => [
      "The palms move as the tray passes. A draught, presumably.",
      "Subject B favours his left leg. Unclear how this was determined.",
      "Room temperature 12 degrees, and 9 under the tray.",
      "The napkins have been refolded. Ask the caretaker.",
      "There is no caretaker.",
    ]
    :grill_room => [
      "The carpet is worn along Subject B's route. It was worn before he chose it.",
      "A chair has been drawn out, as for a guest.",
      "The kitchen bell rang once. The kitchen is bricked up.",
      "The tray dipped as it passed me. I believe I nodded back.",
      "Only two glasses were issued for this experiment.",
    ]
    :banquet_hall => [
      "There are place cards. I have decided not to read them.",
      "I poured myself some water. It is rocking.",
      "Forward on one turn, back on the next. I have not touched it.",
      "The staff photograph of 1931 has a gap in the second row, with a tray over it.",
      "I have read the place cards. They are all spelled correctly, which is rare with my name.",
    ]
    :winter_garden => [
      "I wrote that down before it happened.",
      "My glass now moves one turn ahead of Subject B's.",
      "Called out to stop the trial. Neither subject has a reason to have heard.",
      "My left leg has begun to ache.",
      "Cannot recall engaging Subject A. Cannot recall arriving.",
    ]
    :unlisted_room => [
      "I find I have been writing one-handed. The other is up by my shoulder.",
      "I knew he would do that. It is what I would have done.",
      "The view of the room keeps changing, though I am sure I am sitting down.",
      "Looked across at the observer's chair. Nobody in it.",
      "It is heavier than it looks. The trick is not to watch the water.",
    ]
  }
}

// He makes this remark the first time that the two waiters share a square.
pub const on_passing = "Subject A reports a smell of starch, and a murmured apology."

pub table on_going_back(room: Room) -> Str {
  :breakfast_room => "Irregular, but there is no rule against it."
  :palm_court     => "The water ran back as well. I would rather it had not."
  :grill_room     => "My notes did not go back. I have asked Subject A not to do that."
  :banquet_hall   => "The clock went with Subject A, and left me here. This must stop."
  :winter_garden  => "I remember all of what has now not happened. It hurts. Please stop."
  :unlisted_room  => "No. I had carried it all that way. Do not make me walk it again."
}

pub fn closing(room: Room, outcome: Outcome) -> Str {
  match outcome {
    :you_won => on_your_win(room)
    :he_won => on_his_win(room)
    :dead_heat => "Both glasses set down together. Only one sound."
  }
}

table on_your_win(room: Room) -> Str {
  :breakfast_room => "Subject A served first. A satisfactory morning's work."
  :palm_court     => "Subject A served first. The tray remained some time, facing Subject A."
  :grill_room     => "Subject A served first. Brief applause, from the tables."
  :banquet_hall   => "Subject A served first. I proposed ending here. The next door opened."
  :winter_garden  => "Subject A served first. I was surprised how much I minded."
  :unlisted_room  => "Subject A served first. I set down my tray. It has been a very long shift."
}

table on_his_win(room: Room) -> Str {
  :breakfast_room => "Subject B served first. Within experimental error."
  :palm_court     => "Subject B served first, from the right, as is proper."
  :grill_room     => "Subject B served first. The glass was then drunk."
  :banquet_hall   => "Subject B served first. Somebody said thank you. It may have been me."
  :winter_garden  => "Subject B served first. I am out of breath."
  :unlisted_room  => "I served first. Correction: Subject B served first."
}

pub const last_word = """
  In a different hand. Hotel closed for the season. One tray, at shoulder height. Nobody under it.
  For convenience it is called Subject A.
  """
