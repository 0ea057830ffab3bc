// Who plays a side: one of the acts, or a pupil whose moves are given.
import ./acts { Act }

pub type Player = act(Act) | pupil(name: Text)

pub fn Player.title(self) -> Str {
  match self {
    :act(act) => act.title
    :pupil(name) => name
  }
}
