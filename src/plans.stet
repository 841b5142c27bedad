// A child's own plan, which their teacher sets.
import calls { Edit }
import server/backend { User }
import server/private_rows { Private }
import ./access
import ./state { Child, Plan, State }
import ./state_spec { runs_class_of }

pub type ListLength = state.ListLength

pub data PlanDetails { class_length: ListLength, own_length: ListLength? }

export query of_child(user: User, db: State, child_id: Text) -> PlanDetails {
  claim succeeds == runs_class_of(db, user, child_id)

  pupil = access.pupil_to_manage(db, user, child_id)
  PlanDetails {
    class_length: access.class(db, user, pupil.class_id).settings.list_length,
    own_length: pupil.child.plan.list_length,
  }
}

// With none, the child goes back to the class's length.
export mutation set_length(
  user: User,
  edit db: State,
  child_id: Text,
  change: Edit<ListLength?>,
) -> ListLength? {
  pupil = access.pupil_to_manage(db, user, child_id)
  list_length = change.over(pupil.child.plan.list_length)
  save(edit db, pupil, Plan { ..pupil.child.plan, list_length })
  list_length
}

fn save(edit db: State, pupil: access.Pupil, take plan: Plan) {
  db.children.put(pupil.id, Private(pupil.class_id, Child { ..pupil.child, plan }))
}
