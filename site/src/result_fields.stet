// The part of the report form that says what was played, and who won.
import icons { Icon }
import ../../share/matches { BestOf }
import ../../src/reports { NewGame }
import ../../src/results { EnteredGame }
import ./layout { Field }

const lengths: List<BestOf> = [1, 3, 5, 7]

pub view ResultFields(edit best_of: BestOf, initial: NewGame) {
  <fieldset name="best_of">
    <legend>"What you played"</legend>
    <div class="lengths">
      for length in lengths {
        <label class="choice">
          <input
            type="radio"
            name="best_of"
            value="{length}"
            checked={length == @best_of}
            on.change={@best_of = length}
          />
          if length == 1 { "Single game" } else { "Best of {length}" }
        </label>
      }
    </div>
  </fieldset>
  if @best_of == 1 {
    <SingleGameFields initial={initial}/>
  } else {
    <MatchFields best_of={@best_of} initial={initial.games}/>
  }
}

view SingleGameFields(initial: NewGame) {
  <fieldset name="i_won">
    <legend>"Result"</legend>
    <div class="pair">
      <label class="result">
        <input type="radio" name="i_won" value="true" checked={initial.i_won == true} required/>
        "I won"
      </label>
      <label class="result">
        <input type="radio" name="i_won" value="false" checked={initial.i_won == false} required/>
        "I lost"
      </label>
    </div>
  </fieldset>
  <div class="pair">
    <Field
      label="Your score"
      name="my_score"
      value={initial.my_score}
      inputmode="numeric"
      placeholder="Optional"
    />
    <Field
      label="Their score"
      name="their_score"
      value={initial.their_score}
      inputmode="numeric"
      placeholder="Optional"
    />
  </div>
}

// Until the match is decided, there's a blank row for its next game. A game that has been entered
// stays until it's removed, even if a changed result ends the match before it.
view MatchFields(best_of: BestOf, initial: List<EnteredGame>) {
  // Each row that has been answered has a W or an L, or a dash once it's removed. If this were a
  // list, the page wouldn't put the entries back after a reload (stet doc WEB.typing).
  var letters = initial.map(game => if game.i_won == true { "W" } else { "L" }).join("")
  live won = @letters.bytes.count(letter => letter == 'W')
  live lost = @letters.bytes.count(letter => letter == 'L')
  live is_decided = matches.is_decided(best_of, @won, @lost)
  live answered = List.filled_by(@letters.size, row => Int(row)).filter(row => @letters[row] != '-')
  live rows = if @is_decided { @answered } else { @answered + [@letters.size] }

  fn mark(row: Int, letter: Str) {
    later = if row < @letters.size { @letters[row + 1..] } else { "" }
    @letters = "{@letters[..row]}{letter}{later}"
  }

  <fieldset name="games">
    <legend>"The games, in order"</legend>
    <small class="muted">"Choose who won each game. Type its points too, if you like."</small>
    <div class="headings" aria-hidden="true">
      <span>"Your score"</span><span>"Their score"</span>
    </div>
    for i, row in @rows key row {
      <GameFields
        row={row}
        number={i + 1}
        initial={initial.get(row) else EnteredGame {}}
        is_blank={row == @letters.size}
        on.choose={mark(row, if value { "W" } else { "L" })}
        on.remove={mark(row, "-")}
      />
    }
    <output>"You won {@won} and lost {@lost}{if @is_decided { "" } else { " so far" }}."</output>
  </fieldset>
}

view GameFields(
  row: Int,
  number: Int,
  initial: EnteredGame,
  is_blank: Bool,
  on.choose: Bool,
  on.remove,
) {
  <div class="game" role="group" aria-label="Game {number}">
    <b aria-hidden="true">"{number}"</b>
    for i_won in [true, false] key i_won {
      words = if i_won { "I won" } else { "I lost" }
      <label class="choice">
        <input
          type="radio"
          name="games[{row}].i_won"
          value="{i_won}"
          checked={initial.i_won == i_won}
          aria-label="{words} game {number}"
          on.change={on.choose(i_won)}
        />
        {words}
      </label>
    }
    <PointsField
      name="games[{row}].my_score"
      value={initial.my_score}
      whose="Your"
      number={number}
    />
    <PointsField
      name="games[{row}].their_score"
      value={initial.their_score}
      whose="Their"
      number={number}
    />
    if not is_blank {
      <button
        type="button"
        class="ghost icon"
        aria-label="Remove game {number}"
        on.click={on.remove()}
      >
        <Icon name={icons.x}/>
      </button>
    }
  </div>
}

// The server checks the numbers. A letter or a dash never gets that far, so this names the game
// instead. What isn't ASCII is left to the form, which reads other scripts' digits.
view PointsField(whose: Str, number: Int, ...input) {
  var is_number = true

  <input
    aria-label="{whose} score in game {number}"
    inputmode="numeric"
    placeholder="0–99"
    on.input={@is_number = value.trim().bytes.all(byte => byte.is_digit() or byte > 127)}
    form-problem={if not @is_number { "Game {number}: Enter a number from 0 to 99." }}
    ...
  />
}
