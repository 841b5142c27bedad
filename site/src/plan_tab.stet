// A child's own plan, beside the list that it gives them.
import editing { Draft }
import widgets/toasts
import ../../src/lists { Week }
import ../../src/plans { PlanDetails }
import ./layout { Field }
import ./list_parts { ListPaper }

pub view PlanTab(week: Week) {
  live child_id = week.list.child_id

  // The screen can't await this, since it's refused for a parent.
  live details = Server.plans.of_child(@child_id)

  plan = @details else return

  <div class="with-aside">
    <div class="stack">
      <LengthForm child_id={@child_id} plan={plan}/>
    </div>
    if week.list.entries.is_empty() {
      <p class="empty">"{week.child_name} has no words left to learn, and so has no list."</p>
    } else {
      <ListPaper list={week.list}/>
    }
  </div>
}

view LengthForm(child_id: Text, plan: PlanDetails) {
  var draft = Draft.of(plan.own_length)

  <form
    class="card"
    edits={edit @draft}
    key={child_id}
    on.submit={
      await Server.plans.set_length(child_id, form)
      toasts.show("The length is saved.", kind: :success)
    }
  >
    <hgroup>
      <h2>"Length"</h2>
      <p>
        "Leave this empty to follow the class, which has {plan.class_length.with_noun("word", "words")} a week."
      </p>
    </hgroup>
    <Field label="Words in this child's list" type="number" value={edit @draft}/>
    <footer><button>"Save length"</button></footer>
  </form>
}
