// Who took which trains from whom. A list of handovers is in the order in which they were sent.
import ./plan { Plan, Relief }
import ./roster { Role }

pub data Handover {
  role: Role,
  spare: Size,
  relieved: Size,
  trains: List<Size>,
  // The train on which the person relieved takes their duty back, unless it has ended.
  resumes: Size?,
} where trains.size > 0

pub fn Handover.last(self) -> Size { @trains[@trains.size - 1] }

// Returns one for each cover of a relief that's about to be made to the plan.
pub fn handovers_in(relief: Relief, plan: Plan) -> List<Handover> {
  relief.covers().map(((role, cover)) => {
    roster = plan.rosters.of(role)
    duty = roster.duty_from(relief.train)
    Handover {
      role,
      spare: cover.spare,
      relieved: roster.jobs[relief.train].member,
      trains: duty.filter(train => train <= cover.last),
      resumes: duty.first_where(train => train > cover.last),
    }
  })
}

// Finds the handover that gave the train to the spare who now works it, if one does.
pub fn find_cover(handovers: [Handover], role: Role, train: Size) -> Size? {
  handovers.find_last_where(handover => handover.role == role and handover.trains.has(train))
}

// Whether the train's member in this role is back from being relieved. `plan` has all the
// handovers.
pub fn is_resumed(handovers: [Handover], plan: Plan, role: Role, train: Size) -> Bool {
  since = find_cover(handovers, role, train) else 0
  handovers[since..].any(handover => {
    // A spare who's relieved can later be sent to take those trains again.
    handover.role == role
      and handover.resumes == train
      and plan.rosters.of(role).jobs[handover.last()].member != handover.relieved
  })
}

// The first and last train of each piece of the spare's covers that they still have, in the order
// of the day.
pub fn covers_left(handovers: [Handover], role: Role, spare: Size) -> List<(Size, Size)> {
  var covers = List<(Size, Size)>()
  for at, handover in handovers {
    if handover.role != role or handover.spare != spare { continue }
    for piece in handover.trains.split_where(train => find_cover(handovers, role, train) != at) {
      if not piece.is_empty() { covers.push((piece[0], piece[piece.size - 1])) }
    }
  }

  covers.sorted()
}
