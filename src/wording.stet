// Puts a plan, or the reason that there's none, into her words.
import ./pipes { Kind }
import ./plan { Plan, Refusal }
import ./problems { Problem }
import ./sketch { Measurement }

// Names every pipe in the job, as in "28, 22 and 15 mm copper".
pub fn title(plan: Plan) -> Text {
  names = plan.job.pipes().map(pipe => pipe.size_name)
  (larger, smallest) = (names[..names.size - 1], names[names.size - 1])
  "{larger.join(", ")}{if larger.is_empty() { "" } else { " and " }}{smallest} {plan.kind().title}"
}

pub fn measurement(taken: Measurement, plan: Plan) -> Text {
  distance = plan.unit().format(taken.length)
  "{plan.letters[taken.low]} to {plan.letters[taken.high]}: {distance} {taken.axis.forward.name}"
}

pub fn problem(found: Problem, plan: Plan) -> Text {
  match found {
    :unmeasured(span) => "Measure {plan.name_of(span)}."
    :too_short(span, least) => "{plan.name_of(span)} is too short for its fittings, which need {plan.unit().with_symbol(least)} between centers."
    :cant_make(span) => "{plan.name_of(span)} can't be made up from stock: a length would be too short for its fittings."
    :meeting(meeting) =>
      "{plan.name_of(meeting.one)} and {plan.name_of(meeting.other)} would meet, but aren't joined."
  }
}

pub fn refusal(reason: Refusal, kind: Kind) -> Text {
  unit = kind.unit
  match reason {
    :not_one_run => "The pipes wouldn't make one connected run."
    :no_fitting(:for_valve) => "A valve needs straight pipe, so it can't share a point with a turn."
    :no_fitting(:for_coupling) =>
      "A coupling needs straight pipe, so it can't share a point with a turn."
    :no_fitting(:for_both) => "A valve and a coupling can't share a point."
    :no_fitting(:for_branches) => "No elbow or tee has that shape. Branch off a step further along."
    :no_fitting(:for_sizes(sizes)) => "Sizes {kind.size_name(sizes.larger)} and {kind.size_name(sizes.smaller)} can only meet at a reducer or a tee's branch."
    :conflict(found) => "That doesn't add up: the other measurements make it {unit.with_symbol(found.implied)}, not {unit.with_symbol(found.stated)}."
    :no_room => "That doesn't add up: it leaves no length for one of the pipes."
  }
}
