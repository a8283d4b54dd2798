// The part of the report form that says what was played, and who won.
import editing { Draft }
import icons { Icon }
import ../../share/matches { BestOf }
import ./entries { FormEntries, GameRow }
import ./layout { Field }

const lengths: List<BestOf> = [1, 3, 5, 7]

pub view ResultFields(best_of: BestOf, edit draft: Draft<FormEntries>) {
  <fieldset name="best_of">
    <legend>"What you played"</legend>
    <div class="lengths">
      for length in lengths {
        <label class="choice">
          <input type="radio" name="best_of" value="{length}" checked={edit @draft.best_of}/>
          if length == 1 { "Single game" } else { "Best of {length}" }
        </label>
      }
    </div>
  </fieldset>
  if best_of == 1 {
    <SingleGameFields draft={edit @draft}/>
  } else {
    <MatchFields best_of={best_of} rows={edit @draft.games}/>
  }
}

view SingleGameFields(edit draft: Draft<FormEntries>) {
  <fieldset name="i_won">
    <legend>"Result"</legend>
    <div class="pair">
      <label class="result">
        <input type="radio" name="i_won" value="true" checked={edit @draft.i_won} required/>
        "I won"
      </label>
      <label class="result">
        <input type="radio" name="i_won" value="false" checked={edit @draft.i_won} required/>
        "I lost"
      </label>
    </div>
  </fieldset>
  <div class="pair">
    <Field
      label="Your score"
      name="my_score"
      value={edit @draft.my_score}
      inputmode="numeric"
      placeholder="Optional"
    />
    <Field
      label="Their score"
      name="their_score"
      value={edit @draft.their_score}
      inputmode="numeric"
      placeholder="Optional"
    />
  </div>
}

// Until the match is decided, there's a blank row for its next game. A game that has been entered
// stays until it's removed, even if a changed result ends the match before it.
view MatchFields(best_of: BestOf, edit rows: Draft<List<GameRow>>) {
  live won = @rows.count(row => row.i_won.value() == true)
  live lost = @rows.count(row => row.i_won.value() == false)
  live is_decided = matches.is_decided(best_of, @won, @lost)

  // The last row can't be removed, so no id is used twice.
  fn add_row() {
    last_id = @rows.last()?.id.value() else panic("there's always a last row, with an id")
    @rows.push(Draft.of(GameRow { id: last_id + 1 }))
  }

  <fieldset name="games">
    <legend>"The games, in order"</legend>
    <small class="muted">"Choose who won each game. Type its points too, if you like."</small>
    <div class="headings" aria-hidden="true">
      <span>"Your score"</span><span>"Their score"</span>
    </div>
    for i, _row in @rows {
      is_next = i == @rows.size - 1
      if is_next and @is_decided { continue }
      <GameFields
        game={edit @rows[i]}
        row={i}
        is_blank={is_next}
        on.choose={if is_next { add_row() }}
        on.remove={_ = @rows.remove(i)}
      />
    }
    <output>"You won {@won} and lost {@lost}{if @is_decided { "" } else { " so far" }}."</output>
  </fieldset>
}

view GameFields(edit game: Draft<GameRow>, row: Int, is_blank: Bool, on.choose, on.remove) {
  number = row + 1

  <div class="game" role="group" aria-label="Game {number}">
    <b aria-hidden="true">"{number}"</b>
    for i_won in [true, false] key i_won {
      words = if i_won { "I won" } else { "I lost" }
      <label class="choice">
        <input
          type="radio"
          name="games[{row}].i_won"
          value="{i_won}"
          checked={edit @game.i_won}
          aria-label="{words} game {number}"
          on.change={on.choose()}
        />
        {words}
      </label>
    }
    <PointsField
      name="games[{row}].my_score"
      points={edit @game.my_score}
      whose="Your"
      number={number}
    />
    <PointsField
      name="games[{row}].their_score"
      points={edit @game.their_score}
      whose="Their"
      number={number}
    />
    if not is_blank {
      <button
        type="button"
        class="ghost icon"
        aria-label="Remove game {number}"
        on.click={on.remove()}
      >
        <Icon name={icons.x}/>
      </button>
    }
  </div>
}

// The server checks the numbers. A letter or a dash never gets that far, so this names the game
// instead. What isn't ASCII is left to the form, which reads other scripts' digits.
view PointsField(whose: Str, number: Int, edit points: Draft<Text>, ...input) {
  live is_number = @points.text().trim().bytes.all(byte => byte.is_digit() or byte > 127)

  <input
    aria-label="{whose} score in game {number}"
    inputmode="numeric"
    placeholder="0–99"
    value={edit @points}
    form-problem={if not @is_number { "Game {number}: Enter a number from 0 to 99." }}
    ...
  />
}
