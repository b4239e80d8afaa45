// The club as the worker's tasks share it, and the beat that they all follow.
import tasks
import ./club { Club }

pub const round_time = 20ms
pub const round_played = tasks.Notify.new()

// Woken after each round, and whenever a program joins, since it may have replaced another.
pub const club_changed = tasks.Notify.new()

pub shared port Shared = Club {
  join,
  leave,
  is_wiped,
  has_to_stop,
  has_room,
  is_full,
  is_program_too_fast,
  is_all_drawn,
  submit,
  has_unread_lines,
  set_has_unread_lines,
  finish,
  see_first_burst,
  is_in_flood,
  hand_over,
  is_handed_over,
  handed_over,
  has_news,
  switches,
  take_notices,
  play_round,
  version,
  picture,
  obey,
}

// Plays rounds until it's canceled. Sleeping after each one, however long it took, leaves time for
// the children's and the panels' tasks.
pub fn play() {
  while tasks.sleep(round_time) is :woke {
    Shared.play_round()
    round_played.wake_all()
    club_changed.wake_all()
  }
}
