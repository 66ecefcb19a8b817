// How a relative feels, how long they'll keep talking, and so how hard they pull.
import ./family { Relative, Turns }
import ./piano { Pull }

pub table Mood | pull: Pull {
  steady       | 2
  proud        | 3
  indignant    | 7
  wistful      | 1
}

// An indignant rope shoots up, and a wistful one slows down but still moves.
claim Mood.indignant.pull > Mood.proud.pull > Mood.steady.pull > Mood.wistful.pull > 0

pub type Grievance = insulted | ignored | duped

pub type State = talking(Mood, turns_left: Turns) | silent(turns_waited: Turns) | sulking(Grievance)

// Felix turns wistful by himself when he has this many turns of talk left.
const felix_drifts_at = 4

// Starts someone talking, with a full breath.
pub fn stirred(who: Relative, mood: Mood) -> State { :talking(mood, who.stamina) }

// A misheard remark gets a few words out of someone who was silent, and changes nothing else.
pub fn State.nudged(self) -> State {
  if self is :silent(_) { :talking(:steady, 2) } else { self }
}

pub fn State.pull(self) -> Pull {
  claim (result > 0) == (self is :talking(_, _))
  claim if self is :talking(mood, _) { result == mood.pull }

  match self {
    :talking(mood, _) => mood.pull
    :silent(_) | :sulking(_) => 0
  }
}

// The state one turn later, if nobody speaks to them. Someone whose rope is up has nothing to
// prove, and doesn't mind being left alone.
pub fn State.later(self, who: Relative, is_up: Bool) -> State {
  // Time alone neither starts anyone talking nor ends a sulk.
  claim if result is :talking(_, _) { self is :talking(_, _) }
  claim if self is :sulking(_) { result == self }

  // It only starts a sulk in someone whose patience has run out, before their rope is up.
  claim if result is :sulking(grievance) and self is not :sulking(_) {
    grievance is :ignored and not is_up and self is :silent(waited) and waited + 1 >= who.patience
  }

  match self {
    :talking(mood, left) if left > 1 => :talking(cooled(who, mood, left - 1), left - 1)
    :talking(_, _) => :silent(0)
    :silent(_) if is_up => self
    :silent(waited) if waited + 1 < who.patience => :silent(waited + 1)
    :silent(_) => :sulking(:ignored)
    :sulking(_) => self
  }
}

fn cooled(who: Relative, mood: Mood, turns_left: Turns) -> Mood {
  if who is :felix and turns_left <= felix_drifts_at { return :wistful }
  match mood {
    :indignant => :steady
    :proud if turns_left <= 2 => :steady
    :proud | :steady | :wistful => mood
  }
}
