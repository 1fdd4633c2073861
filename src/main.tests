// These tests run the real server on a simulated network, disk and clock.
import server/scenarios { TestClient, anonymous, as_user }

with scenarios

fn with_server(scene: fn()) {
  scenarios.run(main, settings: ["ADMIN_NAME=office", "ADMIN_PASSWORD=office password"], scene)
}

fn log_in(name: Str) -> TestClient {
  as_user(name)
    .with_login(anonymous().post("/login", "name={name}&password={name}+password", :form))
}

test "head office puts a store in a region" {
  with_server(() => {
    office = log_in("office")
    expect office.put("/stores/leeds", `{"region":"north"}`).text_at("region") == "north"
    expect office.put("/stores/leeds", `{"region":""}`).status() == 400
    expect anonymous().put("/stores/leeds", `{"region":"south"}`).status() == 401
  })
}
