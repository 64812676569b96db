import json
import keys
import tasks
import server/scenarios
import ./scene {
  conflict, director, named, new_id, new_school, new_staff, novice, pass_deadline, pass_last_round,
  put_off_round, set_deadline, start_round, varsity, with_long_tournament, with_tournament,
}

with scenarios
with Keys, keys.KeyChecks = scene.fake_keys()

test "a coach enters, renames and moves a team" {
  with_tournament(() => {
    ash = new_school("Ash")
    path = "{ash.path}/teams/{new_id(ash.enter("AB"))}"
    _ = new_id(ash.enter("CD"))
    expect conflict(ash.enter("AB")) == "name_taken"
    expect conflict(ash.coach.patch(path, named("CD"))) == "name_taken"
    expect ash.enter("EF", 9).status() == 404
    expect ash.coach.patch(path, named("AB")).status() == 200
    expect ash.coach.patch(path, `{"name":"AE","division_id":2}`).status() == 200
    expect ash.coach.get("{ash.path}/teams").json_at("items.0")
      == `{"id":1,"name":"AE","division_id":2,"status":"entered"}`
  })
}

test "a dropped team keeps its name, which is compared exactly" {
  with_long_tournament(() => {
    ash = new_school("Ash")
    (team, _) = (new_id(ash.enter("AB")), ash.enter("CD"))
    expect ash.drop(team) == "dropped" and ash.charged() == "180.00"
    again = ash.enter("AB")
    expect conflict(again) == "name_taken" and again.text_at("error").contains("Team {team} ")
    expect ash.enter("ab").status() == 201 and ash.charged() == "360.00"
  })
}

test "staff act for any school, and a coach only for their own" {
  with_tournament(() => {
    (ash, birch) = (new_school("Ash"), new_school("Birch"))
    team = new_id(ash.enter("AB"))
    expect birch.coach.get("{ash.path}/teams").status() == 404
    expect birch.coach.post("{birch.path}/teams/{team}/drop", "").status() == 404
    expect new_staff().post("{ash.path}/teams/{team}/drop", "").text_at("status") == "dropped"
  })
}

test "a drop is judged by its own division's deadline, at the time" {
  with_tournament(() => {
    ash = new_school("Ash")
    (early, late) = (new_id(ash.enter("AB")), new_id(ash.enter("CD")))
    other = new_id(ash.enter("EF", novice))
    extension = "2027-03-03T00:00:00Z"
    set_deadline(extension, novice)
    expect ash.drop(early) == "dropped"

    pass_deadline()
    expect ash.drop(late) == "dropped_late" and ash.drop(other) == "dropped"
    expect ash.drop(early) == "dropped"

    set_deadline(extension, varsity)
    expect ash.drop(late) == "dropped_late"
  })
}

test "a late team can't get out by moving, or by being reinstated and dropped again" {
  with_tournament(() => {
    ash = new_school("Ash")
    team = new_id(ash.enter("AB"))
    path = "{ash.path}/teams/{team}"
    pass_deadline()
    expect conflict(ash.coach.patch(path, `{"division_id":2}`)) == "past_deadline"
    expect ash.coach.patch(path, named("AC")).status() == 200
    expect ash.drop(team) == "dropped_late"
    expect conflict(ash.coach.patch(path, `{"division_id":2}`)) == "team_dropped"
    expect ash.coach.patch(path, `{"status":"dropped"}`).status() == 400
    expect ash.coach.post("{path}/reinstate", "").text_at("status") == "entered"
    expect ash.drop(team) == "dropped_late"
  })
}

test "a team that's sent twice at once is entered once" {
  with_tournament(() => {
    ash = new_school("Ash")
    expect tasks.map_index(2, _ => ash.enter("AB").status()).sorted() == [201, 409]
  })
}

test "once its division has started, only staff reinstate a team" {
  with_tournament(() => {
    ash = new_school("Ash")
    team = new_id(ash.enter("AB"))
    pass_last_round()
    expect ash.drop(team) == "dropped_late"
    path = "{ash.path}/teams/{team}/reinstate"
    expect conflict(ash.coach.post(path, "")) == "round_started"
    expect new_staff().post(path, "").text_at("status") == "entered"
  })
}

test "a drop and a move that race with a change of deadline are each judged by one deadline" {
  with_tournament(() => {
    ash = new_school("Ash")
    (dropped, moved) = (new_id(ash.enter("AB")), new_id(ash.enter("CD")))
    (drop, move, _) = simulate(
      only: [],
      () => tasks.all(
        () => ash.coach.post("{ash.path}/teams/{dropped}/drop", ""),
        () => ash.coach.patch("{ash.path}/teams/{moved}", `{"division_id":2}`),
        () => set_deadline("2027-01-01T00:00:00Z"),
      ),
    )

    expect drop.status() == 200
    listed = ash.coach.get("{ash.path}/teams")
    expect listed.json_at("items.0") == drop.body
    expect (move.status(), listed.int_at("items.1.division_id")) is (200, 2) | (409, 1)
  })
}

test "a team that has debated can't move or drop for free, though its deadline is ahead" {
  with_long_tournament(() => {
    ash = new_school("Ash")
    team = new_id(ash.enter("AB"))
    start_round(1)
    for client in [copy ash.coach, director()] {
      move = client.patch("{ash.path}/teams/{team}", `{"division_id":2}`)
      expect conflict(move) == "past_deadline"
    }

    expect ash.drop(team) == "dropped_late"
    shown = ash.statement()
    expect shown.int_at("sections.0.judging.owed") == 3 and shown.json_at("total") == "195.00"
  })
}

test "a drop that was made before its own division started stays free" {
  with_long_tournament(() => {
    ash = new_school("Ash")
    team = new_id(ash.enter("AB"))
    start_round(7)
    expect ash.drop(team) == "dropped"
    start_round(1)
    expect ash.drop(team) == "dropped"
    expect ash.statement().json_at("total") == "0.00"
  })
}

// Varsity debates in rounds 1 to 3, Novice in 1 and 2, and nobody in 4. Each team owes two rounds.
test "whoever asks, a drop or a move sheds judging only before both the deadline and the debates" {
  (started, is_past_deadline) = (each(1..=4), each(false, true))
  with_tournament(() => {
    ash = new_school("Ash")
    clients = [copy ash.coach, new_staff(), director()]
    start_round(started)
    if is_past_deadline { pass_deadline() }

    for (division, last_round) in [(varsity, 3), (novice, 2)] {
      is_held = is_past_deadline or started <= last_round
      owed = "items.{division - 1}.owed"
      _ = new_id(ash.enter("Stays", division))
      for i, client in clients {
        paths = ["Drops", "Moves"].map(name => {
          "{ash.path}/teams/{new_id(ash.enter("{name} {division} {i}", division))}"
        })

        before = client.get("{ash.path}/obligations").int_at(owed)
        expect client.post("{paths[0]}/drop", "").text_at("status")
          == if is_held { "dropped_late" } else { "dropped" }
        move = client.patch(paths[1], json.object().put("division_id", 3 - division).finish())
        if is_held { expect conflict(move) == "past_deadline" } else { expect move.status() == 200 }
        expect client.get("{ash.path}/obligations").int_at(owed)
          == if is_held { before } else { before - 4 }
      }
    }
  })
}

test "a drop and a move that race with the start of a round are each judged by one schedule" {
  with_tournament(() => {
    ash = new_school("Ash")
    (dropped, moved) = (new_id(ash.enter("AB")), new_id(ash.enter("CD")))
    (drop, move, _) = simulate(
      only: [],
      () => tasks.all(
        () => ash.coach.post("{ash.path}/teams/{dropped}/drop", ""),
        () => ash.coach.patch("{ash.path}/teams/{moved}", `{"division_id":2}`),
        () => start_round(3),
      ),
    )

    expect drop.status() == 200
    listed = ash.coach.get("{ash.path}/teams")
    expect listed.json_at("items.0") == drop.body
    expect (move.status(), listed.int_at("items.1.division_id")) is (200, 2) | (409, 1)
  })
}

test "once the deadline is extended, only staff undo a late drop" {
  with_long_tournament(() => {
    birch = new_school("Birch")
    (team, _) = (new_id(birch.enter("AB")), birch.enter("CD"))
    owed = "{birch.path}/obligations"
    set_deadline("2027-02-01T00:00:00Z")
    expect birch.drop(team) == "dropped_late" and birch.charged() == "375.00"
    expect birch.reinstate(team).status() == 200 and birch.charged() == "360.00"
    expect birch.drop(team) == "dropped_late" and birch.charged() == "375.00"

    set_deadline("2099-01-01T00:00:00Z")
    expect conflict(birch.reinstate(team)) == "late_drop_stands"
    expect birch.coach.get(owed).int_at("items.0.owed") == 6 and birch.charged() == "375.00"

    expect new_staff().post("{birch.path}/teams/{team}/reinstate", "").status() == 200
    expect birch.charged() == "360.00" and birch.drop(team) == "dropped"
    expect birch.coach.get(owed).int_at("items.0.owed") == 3 and birch.charged() == "180.00"
    expect birch.reinstate(team).text_at("status") == "entered"
  })
}

test "a late drop stands when the round that made it late is put off" {
  with_long_tournament(() => {
    birch = new_school("Birch")
    (team, _) = (new_id(birch.enter("AB")), birch.enter("CD"))
    start_round(1)
    expect birch.drop(team) == "dropped_late"
    expect conflict(birch.reinstate(team)) == "round_started"
    put_off_round(1)
    expect conflict(birch.reinstate(team)) == "late_drop_stands"
    expect birch.charged() == "375.00"
  })
}

// What makes a drop free again, after round 3 or the deadline has made one late.
type Reprieve = deadline_extended | round_put_off | round_taken_away

test "however drops become free again, a coach's requests leave a late one as it was" {
  reprieve = each(Reprieve.all)
  with_tournament(() => {
    ash = new_school("Ash")
    (late, other) = (new_id(ash.enter("AB")), new_id(ash.enter("CD")))
    if reprieve == :deadline_extended { pass_deadline() } else { start_round(3) }
    expect ash.drop(late) == "dropped_late"
    match reprieve {
      :deadline_extended => set_deadline("2099-01-01T00:00:00Z")
      :round_put_off => put_off_round(3)
      :round_taken_away =>
        expect director().patch("/divisions/1", `{"rounds":[1,2]}`).status() == 200
    }

    expect ash.drop(other) == "dropped"
    before = ash.statement().body
    expect conflict(ash.reinstate(late)) == "late_drop_stands"
    expect conflict(ash.coach.patch("{ash.path}/teams/{late}", `{"division_id":2}`))
      == "team_dropped"
    expect ash.drop(late) == "dropped_late" and ash.statement().body == before
  })
}

test "reinstating that races with an extension is judged by one deadline" {
  with_tournament(() => {
    ash = new_school("Ash")
    team = new_id(ash.enter("AB"))
    pass_deadline()
    _ = ash.drop(team)
    (reply, _) = simulate(only: [], () => {
      tasks.all(() => ash.reinstate(team), () => set_deadline("2099-01-01T00:00:00Z"))
    })

    status = ash.coach.get("{ash.path}/teams").text_at("items.0.status")
    if status == "entered" {
      expect reply.status() == 200
    } else {
      expect conflict(reply) == "late_drop_stands" and status == "dropped_late"
    }
  })
}
