// The joins that still clash at the end of a list.
import ./plan { Plan }
import ./prompts { Join }
import ./sentence { Sentence }
import ./studio

pub view Leftovers(plan: Plan) {
  joins = plan.leftovers()

  if joins.is_empty() { return }

  <div class="leftovers">
    <h3>"{joins.size.with_noun("join", "joins")} left over"</h3>
    <p>"The list found no safe fix for these, so judge them by ear."</p>
    if not plan.eligibility.signed_off.is_empty() { <WithoutSignOffs/> }
    <ul>
      for i, join in joins key i {
        <li>
          <Sentence clips={[join.first, join.second]}/>
          // Such a join doesn't have this clash yet, so it would seem to be here by mistake.
          if plan.steps.find_where(step => step.opens.has(join)) is some(turn) {
            <small class="muted">" opened by step {turn + 1}"</small>
          }
          if signed_off_in(join) is some(note) { <small class="muted">" {note}"</small> }
        </li>
      }
    </ul>
  </div>
}

view WithoutSignOffs() {
  live count =
    studio.logbook.without_sign_offs().retakes(studio.heard, studio.originals).leftovers().size

  <p>"With no sign-offs, there would be {if @count == 0 { "none" } else { "{@count}" }}."</p>
}

fn signed_off_in(join: Join) -> Text? {
  named = [join.first, join.second]
    .filter(clip => studio.logbook.takes_of(clip).is_signed_off)
    .map(clip => "“{studio.library.clips[clip].text}”")
  if named.is_empty() { return none }
  "({named.join(" and ")} {if named.size == 1 { "is" } else { "are" }} signed off)"
}
