import server/scenarios { TestClient, anonymous, checkpoint }
import ./account { mailed_code, signed_in }
import ./children { enroll }
import ./classes { tess_with_class }
import ./main { play }
import ./people { invited }
import ./reset

// Returns a parent whom the teacher has invited, and who has followed the link in their mail.
pub fn parent_of(teacher: TestClient, child_id: Str, name: Str) -> TestClient {
  since = checkpoint()
  teacher.send(Server.parents.add(child_id, name, "{name}@example.com"))
  anonymous().send(Server.reset.set_password(mailed_code(name, since), "a-password"))
  signed_in(name)
}

fn parents_in(teacher: TestClient, class_id: Str) -> List<List<Parent>> {
  teacher.send(Server.children.families(class_id)).map(family => copy family.parents)
}

test "a parent of two has one account, however their address is typed" with scenarios {
  play(() => {
    (tess, oaks) = tess_with_class("")
    (mia, leo) = (enroll(tess, oaks, "Mia"), enroll(tess, oaks, "Leo"))
    _ = parent_of(tess, mia, "ann")
    for _ in 0..2 {
      tess.send(Server.parents.add(leo, "Annie", " Ann@Example.com "))
    }

    listed = parents_in(tess, oaks)
    expect listed[0] == listed[1] and listed[1].map(parent => Text(parent.name)) == ["ann"]
  })
}

test "nobody can make themselves the parent of someone else's pupil" with scenarios {
  play(() => {
    (tess, oaks) = tess_with_class("")
    mia = enroll(tess, oaks, "Mia")
    expect invited("tom", :teacher).0
        .send(Server.parents.add(mia, "Tom", "tom@example.com")) fails e
      and e.kind is :not_found
    expect invited("bo").0.send(Server.parents.add(mia, "Bo", "bo@example.com")) fails e
      and e.kind is :forbidden
    expect parents_in(tess, oaks)[0].is_empty()
  })
}
