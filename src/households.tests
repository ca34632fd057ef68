import server/scenarios { anonymous }
import ./scenes { with_server }

with scenarios

test "anyone can read about the households" {
  with_server(() => {
    reply = anonymous().get("/households")
    expect reply.int_at("households.size") == 6
    expect reply.text_at("households.1.id") == "akinyi"
    expect reply.text_at("households.1.schedule.2.dishes.0.pot") == "large_sufuria"
  })
}
