// Joining by invitation, and how long a code lasts.
import tasks
import server/scenarios { Reply, TestClient, day, wait }
import ../main { with_server }
import ./client {
  change_password, invite, invite_again, join, joined, log_in, Parishioner, try_log_in, Upset,
}

with scenarios

test "someone joins with the treasurer's code, which works once and for a week" {
  with_server(() => {
    tess = log_in("tess")
    (for_ann, for_bo) = (invite(tess, "Ann Lee"), invite(tess, "bo"))
    expect invite(tess, "ann lee").status() == 409
    expect try_log_in("Ann Lee").status() == 401
    expect join("Ann Lee", for_ann).status() == 200
    expect join("thief", for_ann).status() == 403
    expect invite(log_in("Ann Lee"), "cy").status() == 403

    wait(day * 8)
    expect join("bo", for_bo).status() == 403
    people = tess.get("/people")
    expect people.int_at("items.size") == 3 and people.text_at("items.1.name") == "Ann Lee"
    expect people.json_at("items.1.has_joined") == "true"
    expect people.json_at("items.2.has_joined") == "false"
  })
}

test "a new invitation replaces the old password, sessions and code" {
  with_server(() => {
    tess = log_in("tess")
    ann = joined(tess, "ann")
    lost = invite_again(tess, ann.id)
    latest = invite_again(tess, ann.id)
    expect ann.client.post("/logout", "").status() == 401
    expect try_log_in("ann").status() == 401
    expect join("ann", lost).status() == 403
    expect join("ann", latest).text_at("id") == ann.id
    expect invite_again(tess, "nobody").status() == 404
  })
}

test "a code stops working once the treasurer who made it is dismissed" {
  with_server(() => {
    tess = log_in("tess")
    ann = joined(tess, "ann")
    expect tess.put("/treasurers/{ann.id}", "").status() == 204
    invitation = invite(ann.client, "bo")
    expect tess.delete("/treasurers/{ann.id}").status() == 204
    expect join("bo", invitation).status() == 403
    expect try_log_in("bo").status() == 401
    expect join("bo", invite_again(tess, invitation.text_at("id"))).status() == 200
  })
}

test "a code from a stolen account stays dead once its treasurer has been let back in" {
  with_server(() => {
    tess = log_in("tess")
    ann = joined(tess, "ann")
    expect tess.put("/treasurers/{ann.id}", "").status() == 204
    stolen = invite(ann.client, "bo")

    expect tess.delete("/treasurers/{ann.id}").status() == 204
    expect join("ann", invite_again(tess, ann.id)).status() == 200
    expect tess.put("/treasurers/{ann.id}", "").status() == 204
    expect join("thief", stolen).status() == 403
  })
}

test "a code from a stolen session ends with it, when the treasurer changes their password" {
  with_server(() => {
    (tess, thief) = (log_in("tess"), log_in("tess"))
    stolen = invite(thief, "bo")

    expect change_password(tess, "tess password").status() == 200
    expect thief.get("/people").status() == 401
    expect join("thief", stolen).status() == 403
  })
}

test "a code that a thief makes just as the treasurer changes their password doesn't last" {
  with_server(() => {
    (tess, thief) = (log_in("tess"), log_in("tess"))
    replies = simulate(only: [], () => tasks.map_index(2, i => {
      if i == 0 { change_password(tess, "tess password") } else { invite(thief, "bo") }
    }))

    expect replies[0].status() == 200
    expect replies[1].status() is 401 | 403 or join("thief", replies[1]).status() == 403
  })
}

// ## Against a model of the codes

// With so few values, steps often meet on the same person or code.
type Person = Int where 0 <= it <= 1
type CodeNumber = Int where 0 <= it <= 5

// Two deputies invite two guests, while Tess appoints and dismisses the deputies.
type OfficeStep =
  | make_code(deputy: Person, guest: Person)
  | use_code(which: CodeNumber)
  | appoint(deputy: Person)
  | dismiss(deputy: Person)
  | change_password(deputy: Person)
  | reset_password(deputy: Person)
  | upset(Upset)

data Code { deputy: Int, guest: Int, invitation: Reply, should_work: Bool = true }

data Office {
  tess: TestClient,
  deputies: List<Parishioner>,
  guests: List<Text>,
  codes: List<Code> = [],
}

fn Office.end_codes(edit self, is_ended: fn(Code) -> Bool) {
  for edit code in @codes {
    if is_ended(code) { code.should_work = false }
  }
}

fn Office.use_code(edit self, at: Int) {
  expect join("guest", @codes[at].invitation).status()
    == if @codes[at].should_work { 200 } else { 403 }
  @codes[at].should_work = false
}

fn Office.take_step(edit self, step: OfficeStep) {
  match step {
    :make_code(deputy, guest) => {
      invitation = invite_again(@deputies[deputy].client, @guests[guest])
      if invitation.status() == 403 { return }
      @end_codes(code => code.guest == guest)
      @codes.push(Code { deputy, guest, invitation })
    }
    :use_code(which) => if not @codes.is_empty() { @use_code(which % @codes.size) }
    :appoint(at) => expect @tess.put("/treasurers/{@deputies[at].id}", "").status() == 204
    :dismiss(at) => expect @tess.delete("/treasurers/{@deputies[at].id}").status() == 204
    :change_password(at) => {
      password = "deputy {at} password"
      expect change_password(@deputies[at].client, password, password).status() == 200
    }
    :reset_password(at) => {
      invitation = invite_again(@tess, @deputies[at].id)
      if invitation.status() != 403 { expect join("deputy {at}", invitation).status() == 200 }
    }
    :upset(upset) => upset.happen()
  }

  // This doesn't know which steps shut someone out. It asks the server.
  for deputy in 0..2 {
    status = @deputies[deputy].client.get("/people").status()
    if status != 200 { @end_codes(code => code.deputy == deputy) }
    if status == 401 { @deputies[deputy].client = log_in("deputy {deputy}") }
  }
}

test "a code works until it's used or replaced, or its maker is shut out" (
  steps: [OfficeStep; 20],
) {
  set_time_limit(5m)
  with_server(() => {
    tess = log_in("tess")
    var office = Office {
      tess,
      deputies: List.filled_by(2, i => joined(tess, "deputy {i}")),
      guests: List.filled_by(2, i => invite(tess, "guest {i}").text_at("id")),
    }

    for deputy in 0..2 { office.take_step(:appoint(deputy)) }
    for step in steps { office.take_step(step) }
    for at in 0..office.codes.size { office.use_code(at) }
  })
}
