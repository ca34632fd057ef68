import ./cooking
import ./village { Occasion }

fn year_of_meals(id: Original) -> List<Occasion> {
  List.filled_by(365, day => day + 1).flat_map(day => household(id).occasions(day))
}

test "each household's old stove cooks all of its meals" {
  id = each(Original.all)
  home = household(id)
  expect home.id == id.name
  for occasion in year_of_meals(id) {
    expect (occasion.potful, cooking.cook(home.old_stove.design, occasion.potful).doneness)
      is (_, :done)
  }
}

test "a day has three meals, whose dishes come round in turn" {
  dishes = [1, 2, 3].map(day => wanjiku.occasions(day).map(meal => meal.potful.dish))
  expect dishes
    == [[:chai, :githeri, :ugali], [:chai, :sukuma_wiki, :ugali], [:chai, :githeri, :chapati]]
}

test "rain dampens wood but not charcoal, and guests sometimes come" {
  meals = year_of_meals(:chebet)
  expect 50 <= meals.count(meal => meal.potful.fuel is :damp_wood) * 100 / meals.size <= 70
  expect 5 <= meals.count(meal => meal.potful.portions == 9) * 100 / meals.size <= 15
  expect year_of_meals(:amina).all(meal => meal.potful.fuel is :charcoal)
}
