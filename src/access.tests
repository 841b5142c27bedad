import calls { Edit, Seen }
import server/access_test { Customer }
import server/scenarios { anonymous }
import server/two_worlds
import ./account { joined, signed_in }
import ./children { enroll }
import ./classes { Settings, oaks }
import ./lists { School, mark_week, school }
import ./parents { parent_of }
import ./words
import ./main { play }
import ./people { invited }

// This fails if a user can see or change what's another's, or use what's only for staff. It finds
// each export by itself.
test "each route keeps users apart" with scenarios {
  set_time_limit(5m)
  access_test.run(play, set_up_users, [
    :shared("/_calls/account/join"),
    :shared("/_calls/reset/*"),
  ])
}

// Each of the next three tests plays a scene twice, changing only a secret, and fails if any route
// then sends an outsider something different.
test "nobody outside the family and the class's teacher can tell how a child did" with scenarios {
  set_time_limit(5m)
  two_worlds.run(play, worlds => {
    School { tess, ann, mia, oaks: class_id } = school()
    leo = enroll(tess, class_id, "Leo")
    (bo, (tom, _)) = (parent_of(tess, leo, "bo"), invited("tom", :teacher))
    seen = Seen.of(ann.send(Server.lists.this_week(mia)).list)
    _ = worlds.secretly_either(
      owner: ann,
      outsiders: [bo, tom, anonymous()],
      () => ann.post_call(Server.lists.mark(seen, ["ant", "bee"])),
      () => ann.post_call(Server.lists.mark(seen, ["cat"])),
    )

    mark_week(bo, leo, missed: ["ant"])
    _ = bo.post_call(Server.lists.mark(seen, []))
    _ = tom.post_call(Server.lists.mark(seen, []))
  })
}

test "a parent can't tell who else is in the class" with scenarios {
  set_time_limit(5m)
  two_worlds.run(play, worlds => {
    School { tess, ann, oaks: class_id, .. } = school()
    _ = worlds.secretly_either(
      owner: tess,
      outsiders: [ann, anonymous()],
      () => tess.post_call(Server.children.add(class_id, "Leo")),
      () => tess.post_call(Server.children.add(class_id, "Sam")),
    )
  })
}

test "a parent can't tell what another's email address is" with scenarios {
  set_time_limit(5m)
  two_worlds.run(play, worlds => {
    (admin, (bo, _)) = (signed_in("admin"), invited("bo"))
    _ = worlds.secretly_either(
      owner: admin,
      outsiders: [bo, anonymous()],
      () => admin.post_call(Server.people.invite("Ann", "ann@example.com", :parent)),
      () => admin.post_call(Server.people.invite("Ann", "amy@example.com", :parent)),
    )
  })
}

// List what a lower role may use after `except`, so that a route that's added later is refused too.
const only_for_teachers = """
  /_calls/* except /_calls/lists/* /_calls/reports/* /_calls/classes/mine /_calls/account/*
  /_calls/reset/* /_calls/session /_calls/sign_out
  """

// This is called for each of two teachers, on one server. Each has a class, with a child and a
// parent. If the test can't make an export work, it prints a line to add here.
fn set_up_users(name: Str) -> Customer {
  (signed_out, admin) = (joined("old-{name}"), signed_in("admin"))
  expect signed_out.post("/_calls/sign_out", "").status() == 204
  ((teacher, _), (leaver, leaver_id)) = (invited(name, :teacher), invited("left-{name}", :teacher))

  class_name = state.ClassName.of("{name}'s class") else panic("that's short enough")
  class_id = teacher.send(Server.classes.add(Settings { ..oaks, name: class_name }))
  _ = teacher.send(Server.words.add(class_id, "{name}-a, {name}-b, {name}-c, {name}-d"))
  teacher.send(Server.words.move(class_id, "{name}-a", "{name}-c"))
  child_id = enroll(teacher, class_id, "little-{name}")
  parent = parent_of(teacher, child_id, "parent-{name}")
  for address in ["{name}@example.com", "left-{name}@example.com"] {
    teacher.send(Server.parents.add(child_id, name, address))
  }

  mark_week(parent, child_id, missed: ["{name}-b"])

  Customer {
    people: [copy teacher, copy parent],
    staff: [copy admin],  // They may see every class.
    staff_only: ["/_calls/people/*", "/_calls/classes/hand_over"],
    refused: [(signed_out, "/_calls/account/my_name"), (parent, only_for_teachers)],
    leavers: [(leaver, admin.new_call(Server.people.set_disabled(leaver_id, true)))],
  }
}
