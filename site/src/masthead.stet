// The title, the year in a sentence, and Undo.
import icons { Icon }
import ./bank
import ./choices

pub view Masthead() {
  <header class="masthead">
    <h1>"Platelet Lifelines"</h1>
    <Lede/>
    <div class="undo-redo">
      <button class="ghost small" disabled={not choices.can_undo} on.click={choices.undo_last()}>
        <Icon name={icons.undo_2}/> "Undo"
      </button>
      <button class="ghost small" disabled={not choices.can_redo} on.click={choices.redo_last()}>
        <Icon name={icons.redo_2}/> "Redo"
      </button>
    </div>
  </header>
}

// This tells the year as it happened. Each unit that has been saved since stands for one unit that
// expired, one order that was missed, and one unit of avoidable waste.
view Lede() {
  live counts = bank.year_tally
  live saved = @counts.saved

  <p class="lede">
    "Platelets keep for only days. In this made-up year, a Canadian blood bank threw away "
    <b>{(@counts.expired() + @saved).with_noun("unit", "units")}</b>
    " and still "
    <b class="missed">"missed {(@counts.missed + @saved).with_noun("order", "orders")}"</b>
    ". Chains of swaps could have "
    <b class="avoidable">"saved {@counts.avoidable + @saved}"</b>
    " of those units."
    if @saved > 0 {
      " "
      <b class="saved">
        "You've saved {if @counts.avoidable == 0 { "all " } else { "" }}{@saved}."
      </b>
    }
  </p>
}
