// Who plays a side: one of the acts, or a pupil whose moves are given.
import ./acts { Act }

pub type Player = act(Act) | pupil(name: Text)

pub fn Player.title(self) -> Str {
  match self {
    :act(act) => act.title
    :pupil(name) => name
  }
}

// The part of the title that somebody typed. An act's has none.
pub fn Player.typed_name(self) -> Str {
  if self is :pupil(name) { name } else { "" }
}
