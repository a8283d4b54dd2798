// Small things that several screens draw.
import avatar { Avatar }

pub view PlayerLink(id: Str, name: Str) {
  <span class="player">
    <Avatar name={name} aria-hidden="true"/><a href="/players/{id}">{name}</a>
  </span>
}

pub fn signed(change: Int) -> Text {
  if change > 0 { "+{change}" } else if change < 0 { "−{-change}" } else { "0" }
}

// A gain or a loss of points.
pub view Change(points: Int) {
  <span
    class="change"
    class.success={points > 0}
    class.danger={points < 0}
    class.muted={points == 0}
  >
    {signed(points)}
  </span>
}

pub view Form(wins: List<Bool>) {
  <span class="form">
    for i, is_win in wins key i {
      <span class.won={is_win}>
        if is_win { "W" } else { "L" }
      </span>
    }
  </span>
}

// A form's `is_another_game`, which can only be ticked once the server has given a warning. Its
// children are the warning's words.
pub view DuplicateWarning(is_given: Bool, noun: Str, children: view()) {
  <fieldset name="is_another_game">
    if is_given {
      <div class="alert warning" role="alert"><div>children()</div></div>
      <label><input type="checkbox" name="is_another_game"/> "This is a different {noun}"</label>
    }
  </fieldset>
}
