// Suggests a level when it's asked to, and offers to apply it.
import icons { Icon }
import ./bank
import ./choices
import ./kept { Setup }
import ./suggest { Suggestion, suggest }
import ./words

// An answer only holds for the setup that it was found under.
data Answer { setup: Setup, suggestion: Suggestion? }

pub view Advice() {
  var latest: Answer? = none
  live answer = if @latest?.setup == choices.setup { @latest } else { none }

  // Otherwise the answer would come back when the rules did.
  task forget {
    restart on choices.setup

    @latest = none
  }

  action look() {
    skip if running

    // The search holds up the page for a moment, so this lets it say so first.
    await sleep(50ms)
    setup = choices.setup
    @latest = Answer {
      setup,
      suggestion: suggest(bank.offer, setup.substitutions, setup.haste, setup.levels),
    }
  }

  fn apply(suggestion: Suggestion) {
    choices.set_level(suggestion.type, suggestion.level)
    Window.focus("suggest")
  }

  <div class="stack advice">
    <button id="suggest" class="small" aria-busy={look.running} on.click={look()}>
      <Icon name={icons.lightbulb}/> "Suggest a level"
    </button>
    <div class="answer" role="status">
      if look.running {
        <p>"Trying every level, for one type at a time…"</p>
      } else if @answer is some(found) {
        match found.suggestion {
          some(suggestion) => <Offer suggestion={suggestion} on.apply={apply(suggestion)}/>
          none => <p>"No change to one type helps."</p>
        }
      }
    </div>
    <p class="caveat">
      "A suggestion is fitted to this year with hindsight, and may do worse in another."
    </p>
  </div>
}

view Offer(suggestion: Suggestion, on.apply) {
  <div class="suggestion">
    <p><b>{words.describe_level(suggestion.type, suggestion.level)}</b></p>
    <dl>
      <div><dt>"Expired"</dt><dd>{suggestion.outlook.expired.with_commas()}</dd></div>
      <div><dt>"Missed"</dt><dd>{suggestion.outlook.missed.with_commas()}</dd></div>
      <div><dt>"Substituted"</dt><dd>{suggestion.outlook.substituted.with_commas()}</dd></div>
    </dl>
    <button class="primary small" on.click={on.apply()}>"Apply"</button>
  </div>
}
