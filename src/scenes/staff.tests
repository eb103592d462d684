// Adding and removing staff, and signing in.
import tasks
import server/scenarios { anonymous, kill, start }
import ./requests { hire, log_in, new_person, tender }
import ../main { with_server }

with scenarios

test "a director adds and removes staff, and each has only their own role" {
  with_server(() => {
    (dora, cleo, esme) = (log_in("dora"), hire("cleo", "clerk"), hire("esme", "estimator"))
    expect dora.post("/staff", new_person("Cleo", "director")).status() == 409
    expect cleo.post("/staff", new_person("mole", "director")).status() == 403
    expect esme.post("/jobs", tender("T1", "2027-02-01")).status() == 403
    expect cleo.post("/jobs", tender("T1", "2027-02-01")).status() == 201

    staff = dora.get("/staff")
    expect staff.int_at("staff.size") == 3 and staff.text_at("staff.1.role") == "clerk"
    expect dora.delete("/staff/{staff.text_at("staff.0.id")}").text_at("error") == "own_account"
    expect dora.delete("/staff/{staff.text_at("staff.1.id")}").status() == 204
    expect dora.delete("/staff/{staff.text_at("staff.1.id")}").status() == 404
    expect cleo.post("/jobs", tender("T2", "2027-02-01")).status() == 401
  })
}

test "when two directors remove each other at once, one of them stays" {
  with_server(() => {
    directors = [log_in("dora"), hire("dina", "director")]
    staff = directors[0].get("/staff")
    statuses = simulate(only: [], () => tasks.map_index(2, i => {
      directors[i].delete("/staff/{staff.text_at("staff.{1 - i}.id")}").status()
    }))

    expect statuses.count(status => status == 204) == 1
  })
}

test "someone can replace the password that a director gave them" {
  with_server(() => {
    cleo = hire("cleo", "clerk")
    change = `{"old_password":"cleo password","new_password":"known only to me"}`
    expect cleo.put("/me/password", change).status() == 200
    expect anonymous().post("/login", "name=cleo&password=cleo+password", :form).status() == 401
    expect anonymous().post("/login", "name=cleo&password=known+only+to+me", :form).status() == 200
  })
}

test "signing out ends just that session, even after a restart" {
  with_server(() => {
    (ended, other) = (log_in("dora"), log_in("dora"))
    expect ended.post("/logout", "").status() == 204
    expect ended.get("/jobs").status() == 401 and other.get("/jobs").status() == 200

    kill()
    start([])
    expect ended.get("/jobs").status() == 401 and other.get("/jobs").status() == 200
  })
}
