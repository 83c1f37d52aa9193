// Who took which trains from whom. In a list, a role's handovers are in the order of sending.
import ./plan { Plan }
import ./roster { Role }
import ./sending { Sending, SentCover, workers_after }

// A SentCover as it turns out among the sendings that stand, or one piece of it.
pub data Handover {
  role: Role,
  spare: Size,
  relieved: Size,
  trains: List<Size>,
  // The train on which the person relieved takes their duty back, unless it has ended.
  resumes: Size?,
} where trains.size > 0

pub fn Handover.last(self) -> Size { @trains[@trains.size - 1] }

// Each cover gives one handover, unless an earlier sending has been taken back. Then it gives one
// for each row of trains that it takes from one person, and none for those that its spare has
// already.
pub fn handovers_in(sendings: [Sending], booked: Plan) -> List<Handover> {
  var handovers = List<Handover>()
  for role in Role.all {
    _ = workers_after(sendings, booked, role, (cover, workers) => {
      handovers += hand_over(role, cover, workers)
    })
  }

  handovers
}

// `workers` has whoever works each train before the cover.
fn hand_over(role: Role, cover: SentCover, workers: [Size]) -> List<Handover> {
  var handovers = List<Handover>()
  for train in cover.trains {
    relieved = workers[train]
    if relieved == cover.spare { continue }
    resumes = workers[train + 1..].find(relieved).map(later => Size(train + 1 + later))
    var trains: List<Size> = [train]
    if handovers.last()?.resumes == train and handovers.pop() is some(so_far) {
      trains = so_far.trains + trains
    }

    handovers.push(Handover { role, spare: cover.spare, relieved, trains, resumes })
  }

  handovers
}

// Finds the handover that gave the train to the spare who now works it, if one does.
pub fn find_cover(handovers: [Handover], role: Role, train: Size) -> Size? {
  handovers.find_last_where(handover => handover.role == role and handover.trains.has(train))
}

// Whether the train's member in this role is back from being relieved. `plan` has all the
// handovers.
pub fn is_resumed(handovers: [Handover], plan: Plan, role: Role, train: Size) -> Bool {
  since = find_cover(handovers, role, train) else 0
  handovers[since..].any(handover => {
    // A spare who's relieved can later be sent to take those trains again.
    handover.role == role
      and handover.resumes == train
      and plan.rosters.of(role).jobs[handover.last()].member != handover.relieved
  })
}

// The first and last train of each piece of the spare's covers that they still have, in the order
// of the day.
pub fn covers_left(handovers: [Handover], role: Role, spare: Size) -> List<(Size, Size)> {
  var covers = List<(Size, Size)>()
  for at, handover in handovers {
    if handover.role != role or handover.spare != spare { continue }
    for piece in handover.trains.split_where(train => find_cover(handovers, role, train) != at) {
      if not piece.is_empty() { covers.push((piece[0], piece[piece.size - 1])) }
    }
  }

  covers.sorted()
}
