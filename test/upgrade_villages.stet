// Starts the built server on data that the release before villages saved. A scene can't, since no
// real password hash matches there.
import ./helpers/bodies { Diary, Loans }
import ./helpers/server { log_in, restore, start, stop, wait_for_return }

// Ann's rocket stove, two days into a week with Wanjiku, at a day a second.
const saved: [(Str, [u8])] = embed "before_villages/"

// What that release went on to write.
const whole_week = "I cooked 20 of our 21 meals on your stove. We burned 8.9 kg of fuel (usually 16.1 kg) and waited 885 minutes for our food (usually 909)."

fn main() {
  restore(saved)
  running = start()
  api = log_in("ann")
  loan = wait_for_return(api, api.get_json<Loans>("/loans").loans[0].id, 7)
  if loan.household != "wanjiku" { panic("the old loan has another household") }
  if api.get_json<Diary>("/loans/{loan.id}/diary").weeks.map(week => week.entry) != [whole_week] {
    panic("the old loan's diary has changed")
  }

  stop(running)
}
