// These tests run the real server on a simulated network, disk and clock.
import server/scenarios { anonymous, as_user, kill, start }

test "the first account comes from the settings, and outlasts a crash" with scenarios {
  scenarios.run(main, settings: ["ADMIN_NAME=office", "ADMIN_PASSWORD=office password"], () => {
    expect anonymous().get("/me").status() == 401
    login = anonymous().post("/login", `{"name":"office","password":"office password"}`)
    kill()
    start([])
    expect as_user("office").with_login(login).get("/me").text_at("name") == "District office"
  })
}
