// Scenes of reading a loan's diary and its days.
import server/scenarios { anonymous }
import ./samples { roaring, stay_of }
import ./scenes { expected_total, new_loan, sign_up, wait_days, with_server }

with scenarios

test "a week's diary reports the fuel, the waiting and the dishes that failed" {
  with_server(() => {
    ann = sign_up("ann")
    (liked, disliked) = (new_loan(ann), new_loan(ann, roaring, "mwende"))
    wait_days(7)
    expect ann.get("{liked}/diary").json_at("weeks.0.total") == expected_total(7)

    page = ann.get("{disliked}/diary")
    expect page.text_at("weeks.0.failed_dishes.0.dish") == "rice"
    expect page.text_at("weeks.0.failed_dishes.0.need") == "gentle_heat"
    expect page.text_at("weeks.0.rejections.0.dish") == "uji"
    expect page.text_at("weeks.0.rejections.0.need") == "gentle_heat"
  })
}

test "every week and day that's sent is the model's own" {
  with_server(() => {
    ann = sign_up("ann")
    loan = new_loan(ann, roaring, "mwende", weeks: 2)
    wait_days(9)
    stay = stay_of(9, roaring, :mwende)
    expect ann.get("{loan}/diary").json_at("weeks") == json.encode(diary.weeks(stay))
    for index, served in stay.days {
      page = ann.get("{loan}/days/{index + 1}")
      expect page.int_at("meals.size") == served.size
      for at, meal in served {
        expect page.int_at("meals.{at}.occasion.day") == index + 1
        expect page.text_at("meals.{at}.occasion.potful.dish") == meal.dish().name
        expect page.json_at("meals.{at}.old_stove") == json.encode(meal.usual)
        expect (page.text_at("meals.{at}.outcome") == "failed") == (meal.outcome is :failed(_, _))
        if meal.complaint() is some(why) {
          expect page.json_at("meals.{at}.complaint") == json.encode(why)
        }
      }
    }
  })
}

test "a day's page shows each meal's choice and where its heat went" {
  with_server(() => {
    ann = sign_up("ann")
    (liked, unlit) = (new_loan(ann), new_loan(ann, household: "naserian"))
    wait_days(1)
    for missing in [-1, 0, 2] { expect ann.get("{liked}/days/{missing}").status() == 404 }

    used = ann.get("{liked}/days/1")
    expect used.text_at("meals.0.outcome") == "used"
    expect used.int_at("meals.0.saved_g")
      == used.int_at("meals.0.old_stove.fuel_g") - used.int_at("meals.0.new_stove.fuel_g")
    arrived_j =
      ["pot", "walls", "air"].sum(place => used.int_at("meals.0.new_stove.heat.{place}_j"))
    expect 0 < arrived_j < used.int_at("meals.0.new_stove.heat.fuel_j")

    rejected = ann.get("{unlit}/days/1")
    expect rejected.text_at("meals.0.outcome") == "rejected" and not rejected.contains("new_stove")
    expect rejected.text_at("meals.0.complaint.dish") == "chai"
    expect rejected.text_at("meals.0.complaint.need") == "fuel_fits"
    expect rejected.int_at("meals.0.saved_g") == 0
  })
}

test "another player's diary and days look as if they didn't exist" {
  with_server(() => {
    (ann, bo) = (sign_up("ann"), sign_up("bo"))
    loan = new_loan(ann)
    wait_days(1)
    for path in [loan, "{loan}/diary", "{loan}/days/1"] {
      expect [ann, bo, anonymous()].map(client => client.get(path).status()) == [200, 404, 401]
    }
  })
}
