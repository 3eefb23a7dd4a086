import keys
import server/scenarios
import ./scenes { office, with_server }

with scenarios, Keys, keys.KeyChecks = scenes.fake_keys()

test "the office adds a stall, at an exact price" {
  with_server(() => {
    added = office().post("/stalls", `{"name":"Ann's","price":0.85,"storage":300}`)
    expect added.status() == 201
    expect added.body == `{"id":1,"name":"Ann's","price":0.85,"storage":300}`
    for body in [
      `{"name":"a","price":0.855,"storage":300}`,
      `{"name":"a","price":-1,"storage":300}`,
      `{"name":"a","price":1,"storage":-1}`,
      `{"name":"","price":1,"storage":300}`,
    ] {
      expect office().post("/stalls", body).status() == 400
    }
  })
}
