// Accounts and roles.
import server/scenarios { anonymous }
import /src/main { with_server }
import ./rulebooks { paced_types }
import ./steps { hire, log_in, put_rules }

with scenarios

test "nobody gives a role above their own, and a forecaster can't manage anything" {
  with_server(() => {
    expect hire(log_in("chief"), "sue", "supervisor").status() == 201
    sue = log_in("sue")
    expect hire(sue, "eve", "admin").status() == 403
    expect hire(sue, "ann", "forecaster").status() == 201
    expect put_rules(sue, paced_types).status() == 200
    expect sue.get("/staff").int_at("staff.size") == 3

    ann = log_in("ann")
    expect ann.get("/rulebook").status() == 200
    expect put_rules(ann, paced_types).status() == 403
    expect hire(ann, "bob", "forecaster").status() == 403
  })
}

test "a disabled forecaster is signed out, and can come back once enabled" {
  with_server(() => {
    chief = log_in("chief")
    access = "/staff/{hire(chief, "ann", "forecaster").text_at("id")}/access"
    ann = log_in("ann")
    expect chief.put(access, `{"is_disabled": true}`).status() == 204
    expect ann.get("/rulebook").status() == 401
    expect chief.put(access, `{"is_disabled": false}`).status() == 204
    expect log_in("ann").post("/logout", "").status() == 204
    expect chief.put("/staff/nobody/access", `{"is_disabled": true}`).status() == 404
  })
}

test "a changed password replaces the old one" {
  with_server(() => {
    change = `{"old_password": "chief password", "new_password": "eye of the storm"}`
    expect log_in("chief").put("/me/password", change).status() == 200
    expect anonymous().post("/login", "name=chief&password=chief+password", :form).status() == 401
    expect anonymous().post("/login", "name=chief&password=eye+of+the+storm", :form).status() == 200
  })
}
