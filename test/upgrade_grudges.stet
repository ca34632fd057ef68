// Starts the built server on a loan that was out when a late breakfast was held against supper.
import ./helpers/before_wording { check_page, old_loan, saved }
import ./helpers/server { fast_days, log_in, restore, start, stop, wait_for_return }

// What that build showed.
const old_second_day = `{"meals":[{"occasion":{"day":2,"mealtime":"breakfast","potful":{"dish":"chai","portions":5,"pot":"sufuria","fuel":"split_wood"},"minutes_allowed":12,"minutes_away":0},"outcome":"rejected","complaint":{"dish":"chai","need":"ready_in_time","day":1,"reason":"For chai she needs the meal to be ready in time: it took 15 minutes, and she had 12."},"saved_g":0,"old_stove":{"doneness":"done","fuel_g":293,"minutes":12,"unattended_minutes":9,"heat":{"fuel_j":4683696,"pot_j":695384,"walls_j":1632113,"air_j":2131391,"smoke_j":224808}}},{"occasion":{"day":2,"mealtime":"supper","potful":{"dish":"chai","portions":5,"pot":"sufuria","fuel":"split_wood"},"minutes_allowed":60,"minutes_away":0},"outcome":"rejected","complaint":{"dish":"chai","need":"ready_in_time","day":1,"reason":"For chai she needs the meal to be ready in time: it took 15 minutes, and she had 12."},"saved_g":0,"old_stove":{"doneness":"done","fuel_g":293,"minutes":12,"unattended_minutes":9,"heat":{"fuel_j":4683696,"pot_j":695384,"walls_j":1632113,"air_j":2131391,"smoke_j":224808}}}]}`

fn main() {
  restore(saved)
  running = start([fast_days])
  api = log_in("ann")

  // She rejected two suppers under the old rules, and cooks the other 26 and three breakfasts.
  total = wait_for_return(api, old_loan, 28).total
  if total.used != 29 or total.rejected != 27 {
    panic("the old loan didn't follow the new rules from its next day")
  }

  check_page(api, "/loans/{old_loan}/days/2", old_second_day)
  stop(running)
}
