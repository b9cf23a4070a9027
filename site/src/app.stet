// Platelet Lifelines: a year of blood units, and the swaps that could have saved the wasted ones.
import widgets/tooltips
import ./accounts { PeriodHeading, StockBalance, WasteSplit }
import ./bank
import ./focus
import ./lifelines { Legend, Lifelines }
import ./shelf { Shelf }
import ./trace_panel { TracePanel }
import ./year_strip { YearStrip }

view Page() {
  <main on.keydown.escape={focus.select(none)}>
    <Masthead/>
    <YearStrip/>
    <div class="stage">
      <section class="panel chart" aria-labelledby="period">
        <header>
          <PeriodHeading/>
          <WasteSplit/>
        </header>
        <Lifelines/>
        <Shelf/>
        <footer>
          <Legend/>
          <StockBalance/>
        </footer>
      </section>
      <TracePanel/>
    </div>
    <tooltips.Tooltips/>
  </main>
}

view Masthead() {
  live counts = bank.year_tally

  <header class="masthead">
    <h1>"Platelet Lifelines"</h1>
    <p class="lede">
      "Platelets keep for only days. In this made-up year, a Canadian blood bank threw away "
      <b>{@counts.expired().with_noun("unit", "units")}</b>
      " and still "
      <b class="missed">"missed {@counts.missed.with_noun("order", "orders")}"</b>
      ". Chains of swaps could have "
      <b class="avoidable">"saved {@counts.avoidable}"</b>
      " of those units."
    </p>
  </header>
}
