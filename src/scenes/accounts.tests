// Signing in, and the owner's list of staff.
import server/scenarios { anonymous, kill, start }
import ./helpers/api { hire, log_in, new_staff, with_server }

with scenarios

test "only the owner adds and removes staff" {
  with_server(() => {
    owner = log_in("olive")
    sam_id = hire(owner, "sam").text_at("id")
    sam = log_in("sam")
    expect sam.get("/gauges").status() == 200
    expect hire(sam, "tui").status() == 403
    expect hire(owner, "sam").status() == 409
    expect owner.get("/staff").int_at("staff.size") == 2

    expect sam.delete("/staff/{sam_id}").status() == 403
    expect owner.delete("/staff/{sam_id}").status() == 204
    expect owner.delete("/staff/{sam_id}").status() == 404
    expect sam.get("/gauges").status() == 401
    expect owner.delete("/staff/{owner.get("/staff").text_at("staff.0.id")}").status() == 409
  })
}

test "staff can replace the password that the owner gave them" {
  with_server(() => {
    sam = new_staff(log_in("olive"), "sam")
    expect sam.post("/password", `{"old_password":"sam password","password":"known only to sam"}`)
        .status()
      == 200
    expect anonymous().post("/login", "name=sam&password=sam+password", :form).status() == 401
    expect anonymous().post("/login", "name=sam&password=known+only+to+sam", :form).status() == 200
  })
}

test "once the owner's password is changed, the last owner is locked out, even after a restart" {
  with_server(() => {
    (seller, buyer) = (log_in("olive"), log_in("olive"))
    expect buyer.post(
      "/password",
      `{"old_password":"olive password","password":"under new owners"}`,
    ).status() == 200
    kill()
    start([])
    expect seller.get("/staff").status() == 401
    expect anonymous().post("/login", "name=olive&password=olive+password", :form).status() == 401
    expect anonymous().post("/login", "name=olive&password=under+new+owners", :form).status() == 200
  })
}

test "logging out ends just that session, even after a restart" {
  with_server(() => {
    (leaving, staying) = (log_in("olive"), log_in("olive"))
    expect leaving.post("/logout", "").status() == 204
    expect leaving.get("/gauges").status() == 401 and staying.get("/gauges").status() == 200

    kill()
    start([])
    expect leaving.get("/gauges").status() == 401 and staying.get("/gauges").status() == 200
  })
}

test "starting with another OWNER_NAME adds a second owner, and neither can remove the other" {
  with_server(() => {
    start(["OWNER_NAME=oscar", "OWNER_PASSWORD=oscar password"])
    owners = [log_in("olive"), log_in("oscar")]
    listed = owners[0].get("/staff")
    expect listed.int_at("staff.size") == 2
    for at, name in ["olive", "oscar"] {
      expect listed.text_at("staff.{at}.name") == name
      expect listed.json_at("staff.{at}.is_owner") == "true"
      expect owners[1 - at].delete("/staff/{listed.text_at("staff.{at}.id")}").status() == 403
    }

    for owner in owners { expect owner.get("/staff").body == listed.body }
  })
}
