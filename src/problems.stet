// What keeps a job from being ready to cut, in the order that she's told.
import ./meetings { Meeting }
import ./plan { Plan }
import ./run { Span }

pub type Problem =
  | unmeasured(Span)
  | too_short(Span, least_centers: Int)
  | cant_make(Span)
  | meeting(Meeting)

pub fn all(plan: Plan) -> List<Problem> { listed(plan, plan.meetings) }

// A large tangle has far too many meetings to list after every key.
pub fn first(plan: Plan) -> Problem? { listed(plan, plan.meetings.first_items(1)).first() }

fn listed(plan: Plan, meetings: [Meeting]) -> List<Problem> {
  var found = plan.questions().map(question => Problem.unmeasured(question.span))
  for piece in plan.pieces {
    match piece.cut {
      :too_short(_, least) => found.push(:too_short(piece.span, least))
      :cant_make(_) => found.push(:cant_make(piece.span))
      :unmeasured | :ready(_, _) | :made_up(_, _) => {}
    }
  }

  for meeting in meetings { found.push(:meeting(meeting)) }
  found
}
